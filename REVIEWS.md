# Reviews

## 2027-01-09, at c7e4db2
**No bug found.**

### For the owner to decide
**At a first or second call, the line on the scales can be wrong about how a pair will feel.** TICKET.md asks for the errand that they'd then do in all three hours, at every fitting. An hour that hasn't been asked about keeps today's errand instead, so as not to tell its secret. That's deliberate, and it's the open question in README.md. Both of these were seen on the page:
- **All is well, and then a complaint.** Ask Edith about waiting, and fit the Marsh boots. At her second call, ask about stairs and take down the Fell boots. The line is "In these, walking: a joy · stairs: easy · wading: fine". Fit them, and she comes back kneeling, and says "They pinch, at times."
- **A warning for a pair that never hurts.** At Edith's first call, ask about waiting and take down the Marsh boots. The line ends "kneeling: sore". Fit them, and she comes back wading, and says "And not one blister." It's the one pair that makes her whole story true.

In a model of 2,000 random stories, at first and second calls, the line names an errand that they wouldn't do for 31% of the pairs on the wall. A third of its warnings are for pairs that wouldn't hurt, and 0.7% of the pairs with no warning would hurt. The line doesn't mark which verdicts are unsure, though the scales below it say "Not asked. Shoes may tip it unseen."

### What was tried
All of it was on the built site, in Chromium.
- **Twelve whole stories** with random questions, fittings and reloads, against a model written for this review. The kinds of mark, news, answers, wall, company, meetings, closing labels, ledger and letters all agreed. So did the line for all 3,240 pairs taken down, given the exception above.
- **Doing things twice:** double clicks and double taps at nine window sizes, and Enter held down. None made a second move or wiped a story.
- **The ladder and the glass,** by mouse and by touch, with a drag past the end and one let go outside the wall. A tap can pick a close neighbor of the same kind, and the glass then shows and captions that one.
- **Saves:** two open tabs, starting over while the other tab reads a letter, storage that's full, freed again or blocked, and seven odd saves. The page says so when it can't save, and saves the missed moves once there's room.
- **Layout:** the pair, the verdicts and "Fit them" were in view together at ten fittings, in eight windows from 1280 by 650 up. I also looked at a phone, upright and sideways.
- **The six parts and seven meetings** were read for a line that some history would make untrue.
