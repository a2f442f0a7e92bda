# Notes

## Open questions
- **Should upgrading withdraw every waiting invitation?** Older releases didn't record senders or demotions, so the server can't tell if such an invitation came from an admin who was removed before the upgrade. The ticket has them wait until an admin is next disabled or demoted, so one of hers works until then, for up to a week after it was sent. README.md says to withdraw those by hand.

## Rules that must always hold

Who may see and do what:
- A visitor can only sign in, create a student's account or reset a password.
- A student joins a class with its code. She sees its published exercises and her own attempts, and never a draft or anything of another student's.
- An instructor creates classes. Only a class's own instructor can change it, set its exercises, remove its students or see their marks.
- An admin is an instructor who also invites people, gives out roles and disables accounts. That doesn't let them into anyone else's class.
- No invitation can be accepted once its sender has been disabled or demoted.

Marking:
- Any choice that the policy allows is accepted, and the timeline goes on from that choice.
- One slip costs one mark. The timeline goes on from a choice that the policy allows.
- Full marks in an exercise add the same to every student's total, whichever way her ties went, and an attempt with a slip never adds more.
- Nothing on a timeline runs before it has arrived or after it has finished, and the CPU is never idle while something is ready.
- A confusion is only blamed for a wrong pick that it would have made.
- A published exercise, and a round of practice that has a pick, keep the order in which the app settles their ties. So a new order changes no timeline, mark, worth or total.

Answering:
- A student isn't shown a step's solution until she has answered it.
- Practice never deals arrivals and amounts of work that Suggest can make, in any order of the letters, and under any policy or quantum.
- Right picks, made in order at any pace, never cost a mark, and a double tap answers only one step.
- Steps are answered in order. An answer is never changed or removed, so no step is answered twice.
- An answer is one of its step's choices, and there's none after the last step. Practice follows the same rules, until a new round replaces it.
- Only a student of the class can answer, only for herself, and only while the exercise is open.
- An instructor can't join a class or answer in one, since the editor solves any problem. Nor can a class's own instructor once she's demoted.
- A published exercise's processes, policy and class never change, and one that has been answered is never deleted.

Versions, in an exercise with "Different numbers for each student":
- A student's version never changes, and she's shown and marked on that one alone. Nothing that she's sent has the pattern, another version, or who shares hers.
- No list of picks earns full marks in two versions, or in a version and the pattern, whichever way the ties go.
- Every version has the pattern's policy, quantum, order at ties, number of processes and number of steps, and reveals all that the pattern reveals.
- In any order of the letters, no version has the arrivals and amounts of work of the pattern, another version, a worked example or anything that practice can deal.
- Publishing takes at least two versions, and fixes the setting and those versions.
- Every student is dealt a version when it's published or she joins. It's one of those that have been dealt the fewest times, counting students who were removed.

## Other rules
- There's a decision at time 0, at every arrival, when a process finishes, and when a turn ends while another process is waiting. Staying idle is one of the choices.
- In round robin, a process that arrives just as another's turn ends ties with it, and either order is right. That's so whether they compete at once, or after others that had waited longer.
- After each pick, in an exercise or in practice, the page scrolls as far as it must to show the verdict, its reason and the confusion that's blamed.
- A pick is too soon until the one before it has been saved, and its verdict has been shown for half a second. In that half second, so is a click or tap anywhere on the attempt, since the choices may have moved. The page ignores it, says so in a notice over the top bar, and takes no pick until she presses Dismiss or Escape. It stops in the same way after a pick that may not have been saved.
- The choices aren't shown until the page's script has loaded.
- The app settles a tie in the solutions that it shows, and when it corrects a slip. In round robin, a process that hasn't run yet goes first, and of those the earliest letter. Under the other policies, the running process carries on if it may, and otherwise the earliest letter runs. There's no setting for this.
- Round robin used to settle ties as the other policies do. Exercises that were published then keep that old order, and their instructor is told so beside the solution. So do rounds of practice that had a pick. Everything else has the new order, including duplicates and older drafts.
- If an older round-robin draft has versions, they were matched in the old order, and are still shown in it. It can't be published until it's saved again, which draws new ones.
- A slip is put down to the confusion that explains the most slips in that attempt, and then to the one that agrees with the most picks. So a later slip can change the diagnosis of an earlier one. A slip that fits none isn't blamed on any.
- The editor says that an exercise reveals a confusion only if nobody who has it can get full marks, whichever way the ties go.
- An exercise has 2 to 6 processes, which arrive from 0 to 30 and need 1 to 30 units. A quantum is 1 to 10.
- An exercise closes when it's due, or when its instructor closes it. A due date can't be set in the past, and reopening drops one that has passed. Moving or clearing one that has passed reopens the exercise, unless its instructor closed it.
- A draft has no results or attempts. Its instructor is told that it hasn't been published, and anyone else is refused as if it didn't exist.
- A closed exercise doesn't show the steps that a student hasn't answered.
- An attempt's mark is out of its own steps, whose number can depend on the side of a tie that she took. An instructor sees an unfinished attempt's mark out of all its steps, on every screen. Its student sees it out of those that she has answered.
- An exercise has one worth for the whole class: the number of steps in the solution that the editor shows. A student earns that worth times her right picks, divided by what her attempt is out of, to the nearest hundredth of a mark. Her total is all that she has earned, as a percentage of the worth of every published exercise, to the nearest percent. In both roundings, halves go up.
- An exercise's average is the share that those who finished got right of all their steps, to the nearest percent, with halves going up.
- An exercise has up to 20 versions. None has an arrival more than 3 after the pattern's latest, or work more than 3 above its largest. They're found by a random search of limited length, so a pattern that allows very few may get fewer than it could.
- A draft gets new versions when its pattern changes or the setting is turned on, and loses them when it's turned off. A duplicate draws its own. Publishing is refused if they've changed since the screen showed the draft.
- Two versions don't count as different if a full-marks attempt at one is just the beginning of one at the other, since the longer list would serve both.
- Which of the least dealt versions a student gets is left to chance, and she isn't told its number. One who has been promoted is dealt a version too, and so is one who joins after the exercise has closed.
- With versions, the hardest decisions are situations. Each answered step counts under the first that fits: nothing is ready, the CPU is free, a turn ends, or a process arrives while another runs. Each that has a slip gets a row, with the most wrong picks first, and equal rows in that order.
- Among any other exercise's hardest decisions, two students faced the same one if it came at the same time and had the same reason. Its row says what had just happened for one of those who slipped.
- An instructor sees each student's email address beside her name, since anyone can take any name. Under a confusion, each student is a separate entry, with her address in a column of its own.
- A name doesn't change how anything else is drawn, on any screen. One that's too long for a table's column or the top bar is cut short there.
- Removing a student replaces the class's code, and takes her out of its results. Her answers are kept, and count again if she rejoins.
- A student who is promoted stays in her classes, keeps her marks and can review her attempts. Once she's demoted, she may answer again. An instructor who is demoted can't open her classes until she's promoted again.
- Disabling or demoting an admin withdraws every unaccepted invitation that she was the last to send, and any whose sender isn't known. Restoring her doesn't bring them back, and accounts that are in use keep their roles. An admin who hasn't accepted her own invitation counts as an admin here.
- A class can be renamed, but not deleted.
- A made-up problem has four processes, and reveals all of its policy's confusions. In a suggestion, A arrives at 0 needing 3 to 7 units, and the others arrive from 1 to 8 needing 1 to 6. In practice, A needs 2 to 8 and the others arrive by 10, with at least one number that a suggestion can't have.
- A round of practice carries on with the problem that it was dealt, until starting another discards it.
