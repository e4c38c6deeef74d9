# Reviews

## 2027-01-09, at c7e4db2
**No bug found.**

### For the owner to decide
**At a first or second call, the line on the scales can be wrong about how a pair will feel.** TICKET.md asks for the errand that they'd then do in all three hours, at every fitting. An hour that hasn't been asked about keeps today's errand instead, so as not to tell its secret. That's deliberate, and it's the open question in README.md. Both of these were seen on the page:
- **All is well, and then a complaint.** Ask Edith about waiting, and fit the Marsh boots. At her second call, ask about stairs and take down the Fell boots. The line is "In these, walking: a joy · stairs: easy · wading: fine". Fit them, and she comes back kneeling, and says "They pinch, at times."
- **A warning for a pair that never hurts.** At Edith's first call, ask about waiting and take down the Marsh boots. The line ends "kneeling: sore". Fit them, and she comes back wading, and says "And not one blister." It's the one pair that makes her whole story true.

In a model of 2,000 random stories, at first and second calls, the line names an errand that they wouldn't do for 31% of the pairs on the wall. A third of its warnings are for pairs that wouldn't hurt, and 0.7% of the pairs with no warning would hurt. The line doesn't mark which verdicts are unsure, though the scales below it say "Not asked. Shoes may tip it unseen."

### What was tried
All of it was on the built site, in Chromium.
- **Twelve whole stories** with random questions, fittings and reloads, against a model written for this review. The kinds of mark, news, answers, wall, company, meetings, closing labels, ledger and letters all agreed. So did the line for all 3,240 pairs taken down, given the exception above.
- **Doing things twice:** double clicks and double taps at nine window sizes, and Enter held down. None made a second move or wiped a story.
- **The ladder and the glass,** by mouse and by touch, with a drag past the end and one let go outside the wall. A tap can pick a close neighbor of the same kind, and the glass then shows and captions that one.
- **Saves:** two open tabs, starting over while the other tab reads a letter, storage that's full, freed again or blocked, and seven odd saves. The page says so when it can't save, and saves the missed moves once there's room.
- **Layout:** the pair, the verdicts and "Fit them" were in view together at ten fittings, in eight windows from 1280 by 650 up. I also looked at a phone, upright and sideways.
- **The six parts and seven meetings** were read for a line that some history would make untrue.

## 2027-01-09, at a03fd5c
**No bug found.** This review looked where the one above didn't. That one's question for the owner still stands.

### For the owner to decide
**Should the page support a system's high-contrast colors?** Nothing promises that, and the game can be played in them, but two things are lost. Start Chromium with `--force-high-contrast --force-dark-mode`, ask Edith about waiting, and press the Marsh boots.
- **The ladder can't be seen,** in a dark theme or a light one, though the wall says "Roll the ladder". Pressing a pair still takes it down.
- **In a dark theme, the ticket of the pair that's down is white on cream,** and can't be read. It comes right once the window is resized, so the fault may be Chromium's. The pair's name, its line and the scales can be read below the wall.

### What was tried
All of it was on the built site, in Chromium, apart from the last item.
- **Saves made by older builds.** I played eight stories on four earlier builds (e430404, 3264e2a, f759484 and 797a31b), and opened them in today's at 40 points. The season, customer, wall, stock, rubbings from calls, meetings and closing labels were the same, and opening a save never changed it.
- **A whole story by keyboard alone.** The focused button was always in view, and the focus followed each move.
- **A story with all seven meetings.** Each was heard in the right season, and the postscripts fitted the day that their letter came, even for meetings that later stopped.
- **The ledger:** sorting the stock by each column both ways, closing a letter over it by Escape, by its button and by pressing outside, and canceling "Start over". The glass in two letters followed the pointer at four window sizes.
- **Leaving and coming back:** the Back button after another tab had played on, restarting the browser, and clearing the site's data during a fitting.
- **Browser settings:** dark mode, high contrast, a window the size of a laptop's at 200% zoom, a phone 320 wide, a tablet, and larger default text. With that last one, some text grows and some doesn't, such as the card's finding, but all of it can be read.
- **A wider font** (DejaVu Serif), and heights on both sides of the switch to the short layout. For every pair at all 54 fittings of three stories, the pair, the verdicts and "Fit them" were in view together, in five windows from 1280 by 650 up.
- **A processor slowed six times.** At the story's end, the slowest step was opening the ledger, at 1.5 seconds.
- **Two of README.md's unproved figures,** worked out from the tables. Just one pair makes each regular's story true at a first fitting, and every habit leaves 18 to 25 marks at a call, within the 18 to 26 that it gives.
