# The Through Coach

Night trains cross an invented continent, and sleeping cars are handed from one to another while their passengers sleep. The map shows the whole night. Below it, one station is seen from the side, where engines take coaches off the ends of trains, leave them in sidings and couple them to other trains. A coach wears the color of the train that should bring it in, so by morning the trains have sorted themselves by color. Morning says who arrived, who was woken to change and who never left.

    stet run     # serves it at http://127.0.0.1:8080, for a browser that has WebGPU
    stet test    # some tests draw in Chromium, in software, and take a minute or two
    stet prove

## What you can do
- **Send a coach** by dragging from one city to another. The program finds it a chain of trains.
- **Draw a train** by dragging from city to city. It's given a departure that suits the coaches that are waiting. On its card you can change that, and the length of its stops.
- **Put a train's cars in your own order,** or switch the program's arranging off, and see who's woken. On the first night, arranging saves 11 moves and lets four more coaches sleep through.
- **Tap a city** to watch its station, or a coach to follow it. Zoom the map, and pause, hurry or scrub the clock.

Each evening other romantics ask for a new coach, and draw a train for one that was left at home, unless you switch them off. The browser keeps your timetable. With two tabs open, it keeps the one that was changed last.

## How a night works
A move takes eight minutes. In it, an engine draws some cars off one end of a track, and pushes them onto the same end of another. A coach at the end of its train comes off in one move, and a buried one takes three. A city makes one move at a time, trains keep to their timetable, and every handover goes by way of a siding. A train's one seated car never leaves it, and counts toward its length. The engine doesn't count.

Coaches are booked in the order that they were asked for. If there's no time or room to take one all the way, its passengers are woken and go on in the seated cars. If it can't even set out, it stays at home.

Any change to the timetable winds the night back to dusk, when every coach is in a siding of its home city. So even a train's order at departure is made by moves that you can watch. A new evening starts from those sidings too: the coaches' way home by day isn't shown. Nor are there signals, so trains may overlap on the map, and at a station's points.

## The rules, and what's proved
These are proved of every night that the page can show:
- **Every coach is in exactly one train or siding,** at every minute. While it's being moved, it counts where it came from.
- **No train outgrows its platform.** It never has more cars than any platform on its route holds.
- **Coaches change order only through moves.** Between one state and the next, one cut has gone from an end of one track to that end of another, and nothing else has changed. Nothing changes in a train while it's running.
- **A handover is booked only when there's time for all its shunting.** Each move has its full eight minutes with both of its tracks standing in its city, and no two moves overlap in a city or on a track. With just those moves, each coach is aboard its booked train whenever that's running on its ride, and is in the city where its booking ends by morning.

No code can lose or double a car, overfill a track or reorder one but by a move. The timing, and that each booking is kept, are checked on every plan: the planner only proposes, and `night.approve` rehearses the proposal. For those, what's proved is that no night can exist without passing that check, and that the promises above follow from it. It's also checked on every plan that a coach whose passengers sleep through ends in the city that they asked for.

These are only tested:
- That the planner's proposals pass the check. If one didn't, the change would be dropped with an error.
- That a chain is found whenever there's one of up to four trains, and that arranging saves moves. The planner tries only a coach's six best chains and doesn't try every order, so it may wake people whom a cleverer plan would let sleep.
- That the moves are visible. Tests follow every car through the first night, on the map and in the stations, and none jumps. Others look in the drawn pictures for the land, trains, coaches, an engine, woken passengers and the penciled marks. Steam, clouds and lamps were only checked by eye.
- The woken passengers' way on foot, the page's words and the saving.

It has only been drawn by Chromium's software GPU, so its frame rate on a real one hasn't been measured.

## The code
It's all in site/src.

| Folder | What's in it |
|-|-|
| rules | The yard, the trains and the approved night, with their claims. Start with yard.stet, night.stet and promises.stet |
| plan | Finding chains, arranging cars, working out the shunting and booking the coaches |
| art | The light, the vehicles and the marks, which both pictures use |
| map, station | The two pictures. Each is worked out from the plan and the minute, so the clock can run backward |
| page | The state and the views |

The page uses Stet's look, tabs, toasts, icons, extra/sortable and extra/gestures. It leaves out extra/zoomable, which scales markup where the map has to be redrawn, and takes every drag for panning. It also leaves out extra/data_table, since the panel's lists are menus of buttons, with nothing to sort or filter.
