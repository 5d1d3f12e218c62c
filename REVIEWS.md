# Reviews

## 2027-01-09, at c291a75
I found four bugs, all seen in Chromium on the built page, and no breach of SPEC.md's rules for a night. I changed no code.

**What I tried.** I planned 3,000 generated timetables that a user could make, with up to 12 trains and 40 coaches, uneven stops and orders chosen by hand. None panicked, each had the same moves and fates after being saved and read back, and "no trains" always matched a separate search. I also tried each of the 380 coaches that can be added to the first timetable, and its single retimings. On the page I tried two tabs, a hidden tab, the Back button, full storage, refused edits during an Undo, a drag that ends off the map, a search that's left and begun again, small windows and random steps. Drawing a twelfth train with 40 coaches took a quarter of a second. I looked at just one picture that the GPU drew.

### Bugs, worst first
1. **A hidden tab takes away the Undo of Clear the map, and the timetable is lost.**
   - Input: send a coach from Skarne to Marisola, and move the running clock to 08:00. Open a second tab, which hides the first. About 25 seconds after 08:00, press Clear the map in the second.
   - Right: Undo stays for ten seconds, and the map stays clear. README.md and the ticket say that a change from another tab in the morning takes the night back to dusk, so no evening is due in the first tab.
   - Seen: the hidden tab's evening came anyway. After about five seconds Undo gave way to "The timetable was changed in another tab", and the save held no trains and one romantic's coach. Nothing brings the timetable back. It takes a removal in the last ten seconds of the hidden tab's morning.
2. **On a phone that's held sideways, the panel can't be used.**
   - Input: a window of 844 × 340 or 915 × 336.
   - Right: the lists, the cards and the morning report can be read, as they can at 667 × 331, where the page scrolls.
   - Seen: they all have to fit in a strip 18 pixels high, which shows part of one line. It's 39 pixels at 932 × 375. The page doesn't scroll.
3. **A card blames shunting in a city that its coach never goes to.**
   - Input: on the first timetable, send two coaches from Dravna to Verezh, and then one from Ileska to Ulmenau.
   - Right: a reason that's true of this coach. It would ride the Copper Moon for one leg, from Ileska at 00:53 to Ulmenau, and that train has left Dravna at 23:36.
   - Seen: "It's left behind in Ileska. There's no time for the shunting that it would need in Dravna." Lengthening any one train's stop in Dravna to 40, 48, 64 or 96 minutes still leaves it behind. Woken passengers get such reasons too: send Dravna → Belisar, Orlenne → Halvik and Dravna → Tolmyr, and read the second. In the generated timetables, 27 of 9,016 reasons named a city off the coach's chain.
4. **A station that you pick isn't kept in view if it was already showing.**
   - Input: pause the first timetable at 02:30, open the Violet Hour's card, and pick Ulmenau in "Station to watch", as the ticket's case 2 does. Then have the train leave at 20:00.
   - Right: Ulmenau stays in view, as the ticket and README.md say of a station that you chose.
   - Seen: the view goes to Verezh. The tests' `watch` step goes by way of Kerrow, so it never meets this.

### For the owner to decide
These look deliberate, but could hurt a user.
- **Should opening a card let go of the station that you chose?** Watch Ulmenau at 02:30 and open the Crimson Arrow's card, and the view goes to Ezmerin. A retiming or a withdrawal needs a card, so you have to choose the station again after opening it.
- **May the clock leave your minute and come back?** The ticket asks that it be left where it is. So that no coach jumps, switching the arranging winds it to 19:00 and back.
- **May a retimed train leap across the map with its coaches?** At 01:54, have the Crimson Arrow leave at 20:30. The nights agree, so the clock stays, and the Orlenne → Ophira coach is at once some 250 km away.
- **Should a short platform limit a train all along its route?** Send Dravna → Ulmenau on the first timetable. It's left behind because "the Blue Heron would outgrow a platform", though that would have seven cars only between those two cities, whose platforms hold seven.
- **Are six chains enough?** Run eight trains from Calvetta by Ardenz, Dravna and Ezmerin to Zarakand, 40 minutes apart from 20:30, and send eight coaches to Zarakand from each of the other four cities. Eight stay home for lack of room, while the last two trains run empty.
- **Should a time that you choose just after an edit in the morning stand?** Edit at 08:00 and at once move the clock to 05:40, and it still ends at 19:00.
- **Should Start over begin at dusk when the timetable is already the first?** The ticket says that it begins at dusk, but on a first visit it does nothing.
- **Should Clear the map switch the arranging back on?** It does, and doesn't say so.
