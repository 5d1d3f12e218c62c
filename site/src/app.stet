// The page. It finds a GPU, runs the clock, and has each picture drawn on every frame.
import browser
import gpu
import widgets/toasts
import ./map/picture { Atlas }
import ./map/traffic
import ./page/controls { Controls }
import ./page/evenings
import ./page/map_view { MapView }
import ./page/panel { Panel }
import ./page/playback
import ./page/station_view { StationView }
import ./rules/clock

// Once the page is open, a plan goes on stage by `put_on_stage`, which lets no coach jump.
claim never uses traffic.Traffic.new except [playback.put_on_stage, playback.opening_night]

var has_gpu: Bool? = none

// A browser may take its GPU away, as after a long sleep, and then have none for a while.
task find_gpu {
  loop {
    @has_gpu = await gpu.start()
    if @has_gpu == true {
      await gpu.lost()
      @has_gpu = none
    }

    await sleep(2s)
  }
}

task keep_time {
  var last_frame = await Window.next_frame()
  loop {
    now = await Window.next_frame()

    // A hidden tab gets no frames, so the gap is limited.
    playback.advance(min(now - last_frame, 250.0) / 1000.0, station_view.is_shunting)
    last_frame = now
  }
}

task draw {
  run while @has_gpu == true

  atlas = Atlas()
  loop {
    _ = await Window.next_frame()
    map_view.draw(atlas)
    station_view.draw()
  }
}

view Page() {
  <main class="dark">
    <section class="atlas" aria-label="Map">
      <MapView/>
      <header class="masthead">
        <h1>"The Through Coach"</h1>
        <p class="clock">{clock.show(playback.whole_minute)}</p>
        <p class="night">"Night {evenings.night_number}"</p>
      </header>
      <div class="curtain slow" key={evenings.night_number}></div>
      if @has_gpu == false {
        <p class="no-gpu alert">"This page needs WebGPU to draw the night."</p>
      }
    </section>
    <Controls/>
    <div class="station-and-panel">
      <section class="station" aria-label="Station"><StationView/></section>
      <aside aria-label="Timetable"><Panel/></aside>
    </div>
    <toasts.ToastList/>
  </main>
}
