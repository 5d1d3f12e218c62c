# The Through Coach

This is a toy railway that runs in your browser. You draw night trains across an invented continent, and send sleeping cars between distant cities. Such a *through coach* is handed from one train to another while its passengers sleep, if there's time to move it. The program finds each coach a chain of trains, and puts each train's cars in an order that saves work on the way.

The map shows the whole night, and one station is also seen from the side. A coach wears the color of the train that should bring it in, so by morning the trains have sorted themselves by color. The morning report then says who arrived, who was woken to change trains and who never left.

## Try it
Run this, and open http://127.0.0.1:8080 in a browser that has WebGPU.

    stet run

On a first visit, seven trains and 23 coaches are already on their way.

1. **Send a coach.** Press the pause button under the map, and drag from Verezh to Ophira. You can also choose those cities below the list of coaches, and press Add. The clock winds back to 19:00, and the coach's card says "Its passengers sleep all the way, and are in Ophira at 03:57."
2. **Watch its handover.** Move the slider under the map to about 23:30, and press the play button. The station is now Ardenz. At 23:38 it says "Taking the Ophira coach off the front of the Wild Rose", and at 23:46 "Coupling the Ophira coach to the front of the Green Lantern".
3. **Read the report.** Pause again, so that the next evening waits for you. Move the slider to its end, at 08:00, and press "Morning report". It says "21 of 24 coaches came in with everyone asleep", and lists yours under "Arrived asleep".

## What is proved, and what is only tested
`stet prove` proves the claims in the code. `stet test` runs the tests, which take several minutes, since some draw in Chromium.

A *track* is a train or a siding. In a *move*, which takes eight minutes, an engine draws some cars off one end of a track and pushes them onto the same end of another. Making such moves is called *shunting*.

### Proved of every night that the page can show
- **Every coach is in exactly one train or siding,** at every minute. While it's being moved, it counts where it came from. At dusk it's in its own siding of its home city, and sending or withdrawing another coach doesn't change which that is.
- **No train outgrows its platform.** It never has more cars than any platform on its route holds.
- **Coaches change order only through moves.** Each move has a siding at one end, is made for a train that's standing in its city, and changes nothing else. No train changes while it's running, and none loses its one seated car.
- **A handover is booked only when there's time for all its shunting.** Each move has its full time, with both of its tracks standing in its city. No two moves overlap in a city or on a track, so no handover takes less than sixteen minutes.
- **Each booking is kept.** A coach's rides join up, from its home to the city where it is in the morning. It's aboard for each ride whenever the train is running, and is in no other running train.
- **Passengers are told what happens to their coach.** Their trains join up from their home to their destination, and their coach is in the running train while they're in bed. At a stop it may wait in a siding. If they sleep through, it's at their destination when they're said to arrive, and in the morning. If they're woken, it has just brought them to the city that's named, and goes on in no other train. If they stay home, so does it.

No code can lose or double a car, overfill a track or reorder one except by a move. It's proved of the planner that each coach begins in its own siding, and that what its passengers are told agrees with its booking. The rest is **checked on every plan** by `night.approve`. It's proved that no night exists without passing that check, and that these rules follow from it.

### Proved of the planner and of edits
**Nothing proves that a coach travels when it could.** A planner that left every coach at home would keep all the rules above. It is proved that the planner tries before it gives up. A try fails for lack of time, or of room in a train or a siding, given the bookings made so far.

- A coach is left behind only if every chain that was found for it failed, both as a whole and on its first ride alone. It's given those two reasons for its best chain.
- Passengers are woken only if taking their coach one ride further failed, or leaving it at their destination did. They're given that reason.
- An offer from "Find a way" does what it promises. After its change, its coach sleeps through and no coach is worse off, and its counts are taken from that night. The coaches, their order of booking, the arranging switch and the orders chosen by hand stay as they are.
- Of the changes that "Find a way" is given to try, none that will do is passed over. If any retiming will do, one is offered that no other beats, and likewise for new trains.
- A train is built with just the route, the departure and the stops that it's given. A refused retiming leaves the timetable as it was.

It's **checked on every change** that a new night takes over only at dusk, or when it [agrees](#keeping-your-place) with the old one. The compiler sees to it that no change gets around that check. It's proved that when two nights agree, no car that was matched between them is on another track or has passed another. It's also proved that the minute found for a new night to take over is the last at which they agree, or else dusk.

### Only tested
- Tests check that **the planner** finds a chain whenever there is one, tries the best first, saves moves by arranging and keeps an order chosen by hand. They also check that its plans pass `night.approve`. If one didn't, the change would be dropped with an error.
- Generated junctions check **coupling in turn,** which is described below. All their coaches have to sleep through in any order of booking, if they would when booked as they turn up with the arranging off.
- Tests cover some cases of **the reasons:** that a try was right to fail, that it gave the right reason, and that the whole trip's reason reaches the card. They check that no card says that its coach needs shunting in a city off its way.
- A slow, plain model checks **when two nights agree,** which includes matching their cars, trains and moves. Another checks the changes that **"Find a way"** considers, their minutes, the counts and the coaches that are helped.
- Tests follow every car through **the pictures,** on the first night and in generated timetables. None jumps, and each train is drawn in its true order. In stations of up to twelve platforms, two vehicles may only overlap where one is on a bridge above the other. Other tests look in the drawn pictures for the land, trains, coaches, an engine, a bridge, woken passengers and the penciled marks.
- **The layout** is measured in 168 sizes of window, from 360 by 320 up, with a mouse and with emulated touch.
- **The other rules below** aren't proved either. Tests cover the clock and the evenings, keeping your place, the station in view, notices, Undo, saving, running a search, the woken passengers' way on foot, and the page's words and counts. They also check that every edit reaches the pictures, that coaches keep their order in the sidings at dusk, and that a timetable has the same night whenever it was made.

Steam, clouds and lamps were only checked by eye.

## The rules
### Trains and coaches
Drag from one city to another to send a coach. In "Draw trains", drag from city to city to draw a train, or name its ends and any stops on the way. A new train is given a departure that suits the coaches that are waiting.

On a train's card you can change its departure, which keeps its stops, and set each stop to 8, 16 and so on up to 96 minutes. "Each stop" sets them all, and reads "Varies" when they differ. A train that wouldn't be in by morning is refused.

You can also put a train's cars in your own order, or switch the program's arranging off. On the first night, arranging saves 11 moves and lets four more coaches sleep through. You can withdraw a train or a coach, clear the map or start over.

### How a night works
A coach at the end of its train comes off in one move, and a buried one takes three. Trains keep to their timetable, and every handover goes by way of a siding. Even a train's order at departure is made by moves that you can watch. A train is made up shortly before it leaves, or from dusk if its city would otherwise be short of time or room.

A train's seated car counts toward its length. Its engine doesn't, so a full train's engine stands beyond the platform. The platforms' lines cross the shunting on bridges, so nobody waits for a train that's coming or going.

Coaches are booked in the order that they were asked for, and each is tried for its whole trip before any is tried for a part. If there's no time or room to take one all the way, its passengers are woken and go on in the seated cars. If it can't even set out, it stays home. Its card then gives the reasons for the first ride and the whole trip, or just one if they're the same.

A reason speaks of the coach's own shunting only in a city on its chain, from its home to its destination. For any other city, it says that taking the coach would leave no time, or no room, to shunt other coaches there.

With the arranging on, the cars usually go in the order that saves most moves on the way. A train is built from the inside, so that order can leave a coach waiting for one that comes in late. If none of a coach's chains will do and a city is short of time, the coaches that join its trains there are *coupled in turn*, as they turn up. They go at whichever ends save most moves, or else all at the rear, or else all at the front. The coach's own trains are tried in this way first, and then the city's others.

### Finding a way
The card of a coach that's woken or stays home has "Find a way", which considers each of these changes alone:
- It retimes any one train, by another departure that its card allows, another length for one stop, or minutes moved between two neighboring stops.
- If an engine is free, it adds a train by the shortest way between the coach's cities, with 32-minute stops, at any departure that its card would allow.

A change will do only if the coach then sleeps through and no coach is worse off. The card offers the best retiming, and then the best new train. The best lets most sleep through, then leaves fewest at home, and then changes or moves the fewest minutes, or for a new train leaves nearest 20:30. Any other tie goes to the train that was drawn first, then to its departure before its stops, and then to the earlier time or stop.

An offer gives the night's four new counts, and names the other coaches that it helps. While you point at it or focus it, the map pencils in the coach's new way. Nothing is changed or saved until you press "Do it", which leaves the card open.

Workers do the search, so the night runs on. Closing the card, or any change to the timetable from anywhere, ends the search and takes its offers away. A search that breaks off says so, and can be tried again.

### Notices and Undo
Sleeping through is better than being woken, which is better than staying home. If your edit or withdrawal leaves coaches worse off, a notice names the first three in booking order, says what now happens to each, and counts the rest. Clear the map, Start over, Undo and other tabs give no such notice.

You can undo a withdrawal, Clear the map, Start over, an edit that hurt someone or an offer that you took. Undo is offered for ten seconds, and goes back through several of these in a row. Any other change ends the row, but a Clear the map or Start over that removes nothing isn't counted. Undoing an edit or an offer leaves your card open.

### Watching
You can zoom the map, and pause, hurry or move the clock. Tap a city to watch its station, or a coach to follow it. Once a coach's card says "Arrived in" a city, the station is that one until you choose another, whether or not the passengers were woken.

The clock alone never changes your tool, closes your card or empties the form, which keeps its entries until they're added. The report appears by itself in "Send coaches" if no card is open, and otherwise "Morning report" opens it.

The next evening comes 30 seconds into the morning, whatever was left open. It waits while the clock is paused, or while you have a card or "Draw trains" that you opened after morning came. Each evening, other railway romantics ask for a new coach and draw a train for one that stayed home, unless you switch them off.

### Saving and other tabs
The browser keeps your timetable and the romantics' switch. A change in one tab is made in the others too, and closes their cards unless it only adds trains or coaches.

A change to the timetable ends the morning in every tab, even a hidden one, and a tab has no evening until it has reached morning again. So no evening that comes by itself cuts an Undo short.

### Keeping your place
Most changes keep the minute that you were watching. That goes for retiming a train, ordering its cars, switching the arranging, a withdrawal, an offer, Undo and any change from another tab. Each tab keeps its own minute. The clock stays paused or keeps its speed, and a station that you chose stays in view.

No coach may jump to another track or past another coach, and that comes before leaving the clock alone. Two nights *agree* at a minute if each car that's in both is on the same track, in the same order among the others, and just as far through the same move. If they agree, the new night takes over at once. Otherwise the clock winds back to the last minute at which they do, and hurries through the new night to your place.

That takes up to about a second each way. The station in view stays meanwhile, unless a coach that you're following has arrived elsewhere. Another such change on the way keeps the same place, and moving the clock chooses a new one.

As the new night takes over, a coach or a train that's in only one of the nights just appears or goes, and a row of cars that has gained or lost one is centered again. A retimed train is shown where its new times put it, so it can leap across the map with its cars. A station's trains may take other platforms.

The night winds back to dusk and begins there when you send a coach or draw a train in this tab, clear the map or start over. It also does so after any change while the clock shows morning. A change on the way back leaves it bound for dusk. So does moving the clock, unless that follows a change that keeps your place.

### Small windows
In any window from 320 pixels high, all twenty cities can be in sight at once, and a list or a card gets at least 150 pixels. A small map has small names, and the smallest leaves out the title.

A low window, such as a phone that's held sideways, keeps the map and the clock's controls in sight, and scrolls the station and the panel beside them. A narrow window stacks the parts and scrolls. The map takes swipes and the wheel for itself, so it never fills the window. Notices float over the page until they go, in the map's part of a low window and otherwise in the bottom corner.

## Known limits
The planner may wake people whom a cleverer plan would let sleep.
- It tries only a coach's six best chains, doesn't try every order of the cars, and takes a city's jobs as they come up. So "no time" means that it found none.
- When it couples coaches in turn, it tries only its three choices of ends, and makes the same choice in every city that's short of time.
- Coaches that turn up together aren't tried in every order. If those that join a train at one of its stops all turn up together, as when they come in on one train, they keep the usual order.
- Other coaches go outside an order that you chose, so late coaches that you put at both ends hold up the rest.
- A coach that's booked keeps its chain and its place, even if that leaves no time or room for a later one. So one that's saved by coupling in turn can take a later one's place.
- Now and then, more would sleep through with the arranging off.

The page has these limits.
- The romantics can leave a coach worse off, without a notice.
- Picking the station that's already showing doesn't keep it in view, and tapping a coach whose card is open doesn't follow it again.
- A small or full station's names and tags can overlap, and on an upright phone a card scrolls the map away.
- A long search for a way shows no progress. On four cores, a search took from half a second to three seconds on the first timetable, and about 70 seconds with 12 trains and 40 coaches on one long route.
- If two coaches have the same cities and siding and one comes or goes, the other has to agree with both, so the clock may wind back further than it needs to.
- There are no signals, so trains may overlap on the map.
- The coaches' way home by day isn't shown. A new evening fades in with them in their own sidings.
- It has only been drawn by Chromium's software GPU, so its frame rate on a real one hasn't been measured.

## The code
It's all in site/src, and each file's tests are beside it.

| Folder | What's in it |
|-|-|
| rules | It has the yard, the trains and the approved night, with their claims. Start with yard.stet, night.stet and promises.stet. |
| plan | planner.stet books the coaches, and draft.stet tries each booking. assurances.stet has what's proved for the passengers, offers.stet finds a way, and changeover.stet finds when two nights agree. |
| art | It has the light, the vehicles and the marks, which both pictures use. |
| map, station | These are the two pictures. Each is worked out from the plan and the minute, so the clock can run backward. |
| page | It has the state and the views. Every change to the timetable goes through desk.stet, and playback.stet has the clock and the night that's *on stage*, which is the one being shown. |

The tests share their railways in plan/samples.tests, and their steps in page/visiting.tests and page/editing.tests. Spec functions and slow models look like copies of the code that they check. Keep them apart from it, so that one slip can't change both.

The page uses Stet's look, tabs, toasts, icons, extra/sortable and extra/gestures. It leaves out extra/zoomable, which scales markup where the map has to be redrawn, and takes every drag for panning. It also leaves out extra/data_table, since the panel's lists are menus of buttons, with nothing to sort or filter.
