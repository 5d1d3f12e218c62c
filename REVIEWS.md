# Reviews

## 2027-01-09, at c291a75
I found four bugs, all seen in Chromium on the built page, and no breach of SPEC.md's rules for a night. I changed no code.

**What I tried.** I planned 3,000 generated timetables that a user could make, with up to 12 trains and 40 coaches, uneven stops and orders chosen by hand. None panicked, each had the same moves and fates after being saved and read back, and "no trains" always matched a separate search. I also tried each of the 380 coaches that can be added to the first timetable, and its single retimings. On the page I tried two tabs, a hidden tab, the Back button, full storage, refused edits during an Undo, a drag that ends off the map, a search that's left and begun again, small windows and random steps. Drawing a twelfth train with 40 coaches took a quarter of a second. I looked at just one picture that the GPU drew.

### Bugs, worst first
1. **A hidden tab takes away the Undo of Clear the map, and the timetable is lost.**
   - Input: send a coach from Skarne to Marisola, and move the running clock to 08:00. Open a second tab, which hides the first. About 25 seconds after 08:00, press Clear the map in the second.
   - Right: Undo stays for ten seconds, and the map stays clear. README.md and the ticket say that a change from another tab in the morning takes the night back to dusk, so no evening is due in the first tab.
   - Seen: the hidden tab's evening came anyway. After about five seconds Undo gave way to "The timetable was changed in another tab", and the save held no trains and one romantic's coach. Nothing brings the timetable back. It takes a removal in the last ten seconds of the hidden tab's morning.
2. **On a phone that's held sideways, the panel can't be used.**
   - Input: a window of 844 × 340 or 915 × 336.
   - Right: the lists, the cards and the morning report can be read, as they can at 667 × 331, where the page scrolls.
   - Seen: they all have to fit in a strip 18 pixels high, which shows part of one line. It's 39 pixels at 932 × 375. The page doesn't scroll.
3. **A card blames shunting in a city that its coach never goes to.**
   - Input: on the first timetable, send two coaches from Dravna to Verezh, and then one from Ileska to Ulmenau.
   - Right: a reason that's true of this coach. It would ride the Copper Moon for one leg, from Ileska at 00:53 to Ulmenau, and that train has left Dravna at 23:36.
   - Seen: "It's left behind in Ileska. There's no time for the shunting that it would need in Dravna." Lengthening any one train's stop in Dravna to 40, 48, 64 or 96 minutes still leaves it behind. Woken passengers get such reasons too: send Dravna → Belisar, Orlenne → Halvik and Dravna → Tolmyr, and read the second. In the generated timetables, 27 of 9,016 reasons named a city off the coach's chain.
4. **A station that you pick isn't kept in view if it was already showing.**
   - Input: pause the first timetable at 02:30, open the Violet Hour's card, and pick Ulmenau in "Station to watch", as the ticket's case 2 does. Then have the train leave at 20:00.
   - Right: Ulmenau stays in view, as the ticket and README.md say of a station that you chose.
   - Seen: the view goes to Verezh. The tests' `watch` step goes by way of Kerrow, so it never meets this.

### For the owner to decide
These look deliberate, but could hurt a user.
- **Should opening a card let go of the station that you chose?** Watch Ulmenau at 02:30 and open the Crimson Arrow's card, and the view goes to Ezmerin. A retiming or a withdrawal needs a card, so you have to choose the station again after opening it.
- **May the clock leave your minute and come back?** The ticket asks that it be left where it is. So that no coach jumps, switching the arranging winds it to 19:00 and back.
- **May a retimed train leap across the map with its coaches?** At 01:54, have the Crimson Arrow leave at 20:30. The nights agree, so the clock stays, and the Orlenne → Ophira coach is at once some 250 km away.
- **Should a short platform limit a train all along its route?** Send Dravna → Ulmenau on the first timetable. It's left behind because "the Blue Heron would outgrow a platform", though that would have seven cars only between those two cities, whose platforms hold seven.
- **Are six chains enough?** Run eight trains from Calvetta by Ardenz, Dravna and Ezmerin to Zarakand, 40 minutes apart from 20:30, and send eight coaches to Zarakand from each of the other four cities. Eight stay home for lack of room, while the last two trains run empty.
- **Should a time that you choose just after an edit in the morning stand?** Edit at 08:00 and at once move the clock to 05:40, and it still ends at 19:00.
- **Should Start over begin at dusk when the timetable is already the first?** The ticket says that it begins at dusk, but on a first visit it does nothing.
- **Should Clear the map switch the arranging back on?** It does, and doesn't say so.

## 2027-01-09, a second review, at da19873
I looked where the review above didn't, and found four more bugs, all seen in Chromium on the built page. I found no breach of SPEC.md's rules for a night. I changed no code, so the four above are still open.

**What I tried.** In 100 generated timetables I checked the moves' times, and at every fifth minute I counted the cars, measured the trains and worked out the map and all twenty stations. Nothing panicked, and no car was lost or shown twice. I ran ten evenings of romantics 30 times over. On the first timetable I tried every single drag of a car, and drew a direct train for each new coach that needed one. On the page I tried emulated touch, the keyboard, double clicks, a frozen tab that wakes after another's edits, two edits at the same instant, and saves that were old, cut short or impossible. I looked at three pictures that the software GPU drew, including a bare map and one with 12 trains and 40 coaches.

### Bugs, worst first
1. **A coach is left behind for "no time", though its direct train stands empty in its city for six hours.**
   - Input: clear the map. By the form, add a train from Kerrow to Halvik and have it leave at 23:00, and one from Halvik to Skarne at 01:30. Send Kerrow → Skarne, and then Halvik → Skarne.
   - Right: both sleep through, as they do if they're sent in the other order. The second needs one move, and Halvik has nothing to do from 19:00 to 01:13. README.md warns that a cleverer plan may exist, but arranging the cars at departure is the job that SPEC.md gives, and here there are just two coaches.
   - Seen: "It's left behind in Halvik. There's no time for the shunting that it would need in Halvik." The train leaves with two cars, and has room for five.
   - It takes just two steps on the first timetable: send Halvik → Skarne, and add a train from Halvik to Skarne, which the program times for 01:30. The coach goes in the Violet Hour instead. Its passengers are woken in Ulmenau at 02:45, to walk over to the very train that was drawn for them. Withdraw Kerrow → Skarne and send it again, and both sleep through.
2. **On a small phone that's held sideways, nothing but the top of the map can be reached.**
   - Input: a touch screen of 667 × 331, 740 × 360 or 750 × 342. Swipe up, in the middle or at either edge.
   - Right: the page scrolls to the clock's controls, the station and the panel.
   - Seen: it doesn't move. The map is 560 to 630 pixels high, so it fills the window, and no swipe on it scrolls the page. Its southern cities are out of sight too. In a desktop window of 740 × 360 the wheel doesn't scroll it either. Bug 2 above takes 667 × 331 for a size that works, so mend the two together.
3. **The station doesn't follow a coach that has already arrived.**
   - Input: pause the first timetable at 07:30, and open Orlenne → Ophira. Or open it from the report at 08:00.
   - Right: the view goes to Ophira, where the coach stands. README.md says that you tap a coach to follow it, and opening Kerrow → Zarakand, which never left, does go to Kerrow.
   - Seen: the card says "Arrived in Ophira", and the station is Skarne. At 07:30 it's Skarne for all 22 coaches that set out, wherever they are.
4. **Tapping a coach a second time doesn't follow it.**
   - Input: pause the first timetable at 19:00. Tap the Kerrow → Zarakand coach in Kerrow's sidings, then Dravna, and then that coach again.
   - Right: the view goes back to Kerrow, as it did on the first tap.
   - Seen: it stays at Dravna.

### For the owner to decide
These look deliberate, or README.md allows them, but they could hurt a user.
- **May the romantics spoil your night without a word?** In 17 of the 30 runs from the first timetable, some evening left a coach worse off than the night before. There's no Undo, and no notice of whom they've hurt.
- **Should a train that you draw for a coach keep room for it?** On the first timetable, send Zarakand → Brisolle, and add a train between those cities. Coaches that were booked earlier fill it, and yours is woken in Dravna.
- **May arranging do worse than not arranging?** More coaches slept through with the switch off in 4 of 300 generated timetables, and fewer in 57.
- **Should each press of an arrow key be an edit?** On the Blue Heron's "Leaves at", press Down twice. The first press leaves three coaches at home and offers Undo. The second hurts nobody more, so Undo goes, with the counts still at 18, 1 and 4.
- **Should a card scroll the map away on an upright phone?** At 390 × 664, tapping or sending a coach leaves ten pixels of the map in sight, so you don't see its way.
- **Must the fullest station be readable?** End twelve trains in Zarakand, and look at 08:00 in a window of 1280 × 650. The city's name covers the first three trains' names, and the coaches' tags cover the coaches and each other.
- **Does it matter that one of two edits at the same instant is lost?** Two windows each sent a coach, and one was kept. The other window only said that the timetable was changed in another tab. It took a script to be that quick.
