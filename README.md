# The Through Coach

Night trains cross an invented continent, and sleeping cars are handed from one to another while their passengers sleep. The map shows the whole night. Below it, one station is seen from the side, where engines take coaches off the ends of trains, leave them in sidings and couple them to other trains. A coach wears the color of the train that should bring it in, so by morning the trains have sorted themselves by color. Morning says who arrived, who was woken to change and who never left.

    stet run     # serves it at http://127.0.0.1:8080, for a browser that has WebGPU
    stet test    # some tests draw in Chromium, in software, and take a minute or two
    stet prove

## What you can do
- **Send a coach** by dragging from one city to another. The program finds it a chain of trains.
- **Draw a train** by dragging from city to city, or by naming its ends and any stops on the way. It's given a departure that suits the coaches that are waiting. On its card you can change that, and set each stop to 8, 16 and so on up to 96 minutes. "Each stop" sets them all, and reads "Varies" when they differ. A new departure keeps the stops, and a train that wouldn't be in by morning is refused.
- **Find a way** for a coach that's woken or stays home, from its card.
- **Put a train's cars in your own order,** or switch the program's arranging off, and see who's woken. On the first night, arranging saves 11 moves and lets four more coaches sleep through.
- **Withdraw a train or a coach,** clear the map or start over.
- **See whom you've hurt.** If an edit or a withdrawal of yours leaves coaches worse off, a notice names the first three in booking order, says what now happens to each, and counts the rest. Sleeping through is better than being woken, which is better than staying home. Clear the map, Start over, Undo, the romantics and other tabs give no such notice.
- **Undo** a withdrawal, Clear the map, Start over, an edit that hurt someone or an offer that you took. It's offered for ten seconds, and goes back through several of these in a row. Any other change ends the row, and a Clear the map or Start over that removes nothing isn't counted. Undoing an edit or an offer leaves your card open.
- **Tap a city** to watch its station, or a coach to follow it. Once its card says "Arrived in" a city, the station is that one, whether or not its passengers were woken, until you choose another. Zoom the map, and pause, hurry or scrub the clock.

The clock alone never changes your tool, closes your card or empties the form, which keeps its entries until they're added. Morning's report appears by itself in Send coaches if no card is open, and otherwise "Morning report" opens it. The next evening comes after 30 seconds, whatever was left open. It waits while the clock is paused, or while you have a card or Draw trains that you opened after morning came. A change to the timetable ends the morning in every tab, even a hidden one, and a tab's next evening only comes after it has reached morning again. So no evening that comes by itself cuts an Undo short.

Each evening other romantics ask for a new coach, and draw a train for one that was left at home, unless you switch them off. The browser keeps your timetable and that switch, and a change in one tab is made in the others too. It closes their cards, unless it only adds trains or coaches.

## Small windows
In any window from 320 pixels high, all twenty cities can be in sight at once, and a list or a card gets at least 150 pixels. A small map has a phone's small names, and the smallest leaves out the title.

A low window, such as a phone that's held sideways, keeps the map and the clock's controls in sight, and scrolls the station and the panel beside them. A narrow window stacks the parts and scrolls. The map takes swipes and the wheel for itself, so it never fills the window. Notices float over the page until they go: in the map's part of a low window, and otherwise in the bottom corner.

## Keeping your place
The night goes on from the minute that you were watching after you retime a train, order its cars, switch the arranging, withdraw something, take an offer or Undo, and after any change in another tab. Each tab keeps its own minute. The clock stays paused or keeps its speed, and a station that you chose stays in view.

**No coach may jump, and that comes before leaving the clock alone.** The new night takes over at once if the two nights *agree* at that minute: each car that's in both is in the same train or siding, in the same order among the others, and just as far through the same move if it's being moved. Otherwise the clock winds back to the last minute at which they agree, and hurries through the new night to your place. That takes up to about a second each way, and the station in view stays meanwhile, unless a coach that you're following has arrived elsewhere. Another such change on the way keeps the same place, and moving the clock chooses a new one.

A coach or a train that's in only one of the nights just appears or goes. A retimed train is shown where its new times put it, with its cars, and a station's trains may take other platforms.

The night winds back to dusk and begins there when you send a coach or draw a train in this tab, clear the map or start over, and after any change while the clock shows morning. A change that's made on the way back leaves it bound for dusk, and so does moving the clock, unless that follows a change that keeps your place.

## Finding a way
"Find a way" considers each of these changes alone:
- Retiming any one train: another departure that its card allows, another length for one stop, or minutes moved between two neighboring stops.
- A new train, if an engine is free: by the shortest way between the coach's cities, with 32-minute stops, at any departure that its card would allow.

A change will do only if the coach then sleeps through and no coach is worse off. The arranging switch, orders chosen by hand and the order of booking stay as they are. The card offers the best retiming, and then the best new train. Best means that most sleep through, then that fewest stay home, and then the fewest minutes changed or moved, or for a new train the departure nearest 20:30. Any other tie goes to the train that was drawn first, then to its departure before its stops, and then to the earlier time or stop.

An offer gives the night's four new counts and names the other coaches that it helps. While you point at it or focus it, the map pencils in the coach's new way. Nothing is changed or saved until you press "Do it", which leaves the card open. The night runs on during a search. Closing the card, or any change to the timetable from anywhere, ends the search and takes its offers away. A search that breaks off says so, and can be tried again.

## How a night works
A move takes eight minutes. In it, an engine draws some cars off one end of a track, and pushes them onto the same end of another. A coach at the end of its train comes off in one move, and a buried one takes three. A city makes one move at a time, trains keep to their timetable, and every handover goes by way of a siding. A train is made up shortly before it leaves, or from dusk if its city would otherwise be short of time or room. Its one seated car never leaves it, and counts toward its length. The engine doesn't count, so a full train's engine stands beyond the end of the platform.

Coaches are booked in the order that they were asked for. If there's no time or room to take one all the way, its passengers are woken and go on in the seated cars. If it can't even set out, it stays at home. Its card then says what stops the first ride of its best chain, and what stops the whole trip, or says it once if they're the same. A reason only speaks of the coach's own shunting in a city on that chain, from its home to its destination. For any other city it says that taking the coach would leave no time, or no room, to shunt other coaches there.

With the arranging on, the cars usually go in the order that saves most moves on the way. A train is built from the inside, so that can leave a coach waiting for one that comes in late. If none of a coach's chains will do, and a city is short of time, the coaches that join its trains there are **coupled in the order in which they turn up**: at whichever ends save most moves, or else all at the rear, or else all at the front. The coach's own trains are tried so first, and then the city's others.

At dusk every coach is in its own siding of its home city, so even a train's order at departure is made by moves that you can watch.

In a station, the platforms' lines cross the shunting on bridges, so an engine and its cut pass under any train that's coming or going, and nobody waits.

## The rules, and what's proved
These are proved of every night that the page can show:
- **Every coach is in exactly one train or siding,** at every minute. While it's being moved, it counts where it came from. At dusk it's in its own siding of its home city, and sending or withdrawing another coach doesn't change which that is.
- **No train outgrows its platform.** It never has more cars than any platform on its route holds.
- **Coaches change order only through moves.** Between one state and the next, one cut has gone from an end of one track to that end of another, and nothing else has changed. Nothing changes in a train while it's running. Each move has a siding at one end, and is made for a train that's standing in its city. No seated car leaves its train.
- **A handover is booked only when there's time for all its shunting.** Each move has its full eight minutes with both of its tracks standing in its city, and no two moves overlap in a city or on a track. So no handover takes less than sixteen minutes.
- **Each booking is kept.** A coach's rides join up, from its home to the city where it is in the morning. It's aboard for each of those rides, whenever the train is running, and is in no running train at any other time.
- **A coach's passengers are told what happens to it.** Their chain of trains joins up, from their home to their destination. While they're in bed and their train is running, their coach is in it. At a stop it may wait in a siding. If they sleep through, it's at their destination when they're said to arrive, and in the morning. If they're woken, it has just brought them to the city that's named, and goes on in no other train. If they stay at home, so does it.

No code can lose or double a car, overfill a track or reorder one but by a move. It's proved of the planner that each coach begins in its own siding, and that what its passengers are told agrees with its booking. The rest is **checked on every plan**: the planner only proposes, and `night.approve` rehearses the proposal. It's proved that no night can exist without passing that check, and that the rules above follow from it.

**Nothing proves that a coach travels when it could.** A planner that left every coach at home would keep all of these rules.

It's proved that the planner tries before it gives up. A try fails for lack of time, or of room in a train or a siding, given the bookings made so far.
- **A coach is left behind only if every chain that was found for it failed,** both as a whole and on its first ride alone. It's given the best chain's two reasons.
- **Passengers are woken only if taking their coach one ride further failed,** or leaving it at their destination did. They're given that reason.

Whether a try was right to fail, and gave the right reason, isn't proved. Tests cover some cases, and that a card never says that its coach needs shunting in a city off its way. Every coach is tried for its whole trip before any is tried for a part, and passing the reason from the one try to the other is only tested.

These are proved of "Find a way", for whichever changes it's given to try:
- **An offer's change does what it promises.** In the night that's planned after it, its coach sleeps through and no coach is worse off. The offer's counts are taken from that night, though the counting itself is only tested. The change leaves the coaches, the arranging switch and the orders chosen by hand alone.
- **No change that will do is passed over.** If any retiming will do, one is offered that no other beats, and likewise for new trains.

It's also proved that a train is built with just the route, the departure and the stops that it's given, and that a refused retiming leaves the timetable as it was.

**An edit makes no coach jump to another track, or past another coach.** A track is a train or a siding, so a retimed train can still leap across the map with its coaches aboard.
- It's **checked on every change** that a new night takes over only at dusk, or when the two nights agree. The compiler sees to it that no change gets around that check, which is in `put_on_stage`.
- It's proved that when they agree, no car that was matched between the two timetables is on another track or has passed another. It's also proved that the minute found for the changeover is the last at which they agree, or else dusk.
- Matching the cars and the trains, comparing the moves that are under way, and that nights agree whenever they should are only tested, against a slow model.
- At dusk, it's proved that each coach is in its own siding, and only tested that coaches keep their order there.

As a new night takes over, a row of cars that has gained or lost a coach is centered again.

These are only tested:
- That the planner's proposals pass the check. If one didn't, the change would be dropped with an error.
- That a chain is found whenever there is one, that the best comes first, that arranging saves moves, and that an order chosen by hand is kept.
- That coaches are coupled as they turn up when that lets them sleep through. In generated junctions, all have to sleep through in any order of booking if they would with the arranging off, booked as they turn up.
- That the moves are visible, and that every edit reaches the stage. Tests follow every car through the first night and through generated timetables, on the map and in the stations. None jumps, and each train is drawn in its true order. Others look in the drawn pictures for the land, trains, coaches, an engine, a bridge, woken passengers and the penciled marks. Steam, clouds and lamps were only checked by eye.
- That no vehicle passes through another in a station. Tests compare the outlines of every two cars or engines, with up to twelve platforms. They may only overlap where one is on a bridge and the other is below it.
- That each kind of change keeps your place or begins at dusk, alone or on top of another, that your station stays in view, and that a timetable has the same night whenever it was made.
- That the station is the one where a followed coach has arrived.
- That the clock leaves your tool, your card and the form alone, and when the next evening comes.
- That "Find a way" considers just the changes listed above, measures their minutes rightly and names the coaches that are helped, which are compared with a slow model. Sharing the changes among the workers, ending a search, the penciled way, and that looking changes and saves nothing.
- The notice of whom you've hurt, Undo, and that no tab's evening cuts it short.
- The layout, in 168 sizes of window from 360 by 320 up, with a mouse and with emulated touch.
- The woken passengers' way on foot, the page's words and counts, and the saving.

## Known limits
The planner may wake people whom a cleverer plan would let sleep.
- It tries only a coach's six best chains, doesn't try every order of the cars, and takes a city's jobs as they come up. So "no time" means that it found none.
- When it couples coaches in turn, it tries only its three choices of ends, and makes the same choice in every city that's short of time.
- Coaches that turn up together aren't tried in every order. If those that join a train at one of its stops all turn up together, as when they come in on one train, they keep the usual order.
- Other coaches go outside an order that you chose, so late coaches that you put at both ends hold up the rest.
- A coach that's booked keeps its chain and its place, even if that leaves no time or room for a later one. So one that's saved by coupling in turn can take a later one's place.
- Now and then, more would sleep through with the arranging off.

The page has these limits.
- The romantics can leave a coach worse off, without a notice.
- Picking the station that's already showing doesn't keep it in view, and tapping a coach whose card is open doesn't follow it again.
- A small or full station's names and tags can overlap, and on an upright phone a card scrolls the map away.
- A long search for a way shows no progress. On four cores, a search took from half a second to three seconds on the first timetable, and about 70 seconds with 12 trains and 40 coaches on one long route.
- If two coaches have the same cities and siding and one comes or goes, the other has to agree with both, so the clock may wind back further than it needs to.
- There are no signals, so trains may overlap on the map.
- The coaches' way home by day isn't shown. A new evening fades in with them in their own sidings.
- It has only been drawn by Chromium's software GPU, so its frame rate on a real one hasn't been measured.

## The code
It's all in site/src.

| Folder | What's in it |
|-|-|
| rules | The yard, the trains and the approved night, with their claims. Start with yard.stet, night.stet and promises.stet |
| plan | Finding chains, arranging cars, working out the shunting and booking the coaches. assurances.stet has what's proved for the passengers, offers.stet finds a way for a coach, and changeover.stet finds when one night can take another's place |
| art | The light, the vehicles and the marks, which both pictures use |
| map, station | The two pictures. Each is worked out from the plan and the minute, so the clock can run backward |
| page | The state and the views |

The page uses Stet's look, tabs, toasts, icons, extra/sortable and extra/gestures. It leaves out extra/zoomable, which scales markup where the map has to be redrawn, and takes every drag for panning. It also leaves out extra/data_table, since the panel's lists are menus of buttons, with nothing to sort or filter.
