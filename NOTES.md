# Notes

## Rules that must always hold

### Who may see and do what
- A visitor can only sign in, create a student's account or reset a password.
- A student sees the published exercises of the classes that she has joined, and her own attempts. She never sees a draft, or anything of another student's.
- An instructor creates classes. Only a class's own instructor can change it, set its exercises, remove its students or see their marks.
- An admin is an instructor who also invites people, gives out roles and disables accounts. That doesn't let her into anyone else's class.
- No invitation can be accepted once its sender has been disabled or demoted. Either change withdraws for good each waiting invitation that she was the last to send, and any whose sender isn't known, even if she hasn't accepted her own.

### Marking
- Any choice that the policy allows is accepted, and the timeline goes on from it. A slip costs one mark, and the timeline goes on from a choice that the policy allows.
- Nothing on a timeline runs before it has arrived or after it has finished, and the CPU is never idle while something is ready.
- Full marks in an exercise add the same to every student's total, whichever way her ties went, and an attempt with a slip never adds more.
- A confusion is only blamed for a wrong pick that it would have made.
- A published exercise never changes its processes, policy, order at ties, versions or class, and one that has been answered is never deleted. A round of practice keeps its problem too, and its order at ties once it has a pick.

### Answering
- A student isn't shown a step's solution until she has answered it, even once the exercise has closed.
- Steps are answered in order, each with one of its choices, and there's no answer after the last. An answer is never changed or removed. Practice follows the same rules, until a new round replaces it.
- Only a student of the class can answer, only for herself, and only while the exercise is open.
- An instructor can't join a class or answer in one, since the editor solves any problem. Nor can a class's own instructor once she's demoted.
- Practice never deals arrivals and amounts of work that Suggest can make, in any order of the letters, and under any policy or quantum.
- Right picks, made in order at any pace, never cost a mark, and a double tap answers only one step. So the page offers no choices until its script has loaded, and ignores a pick until the one before it has been saved and its verdict has been shown for half a second. In that half second, a click or tap anywhere on the attempt counts as such a pick. After a pick that it ignored, or that may not have been saved, it shows a notice over the top bar and takes no more until she presses Dismiss or Escape.

### Versions, in an exercise with "Different numbers for each student"
- An exercise has at most 20 versions, and takes at least two to publish. Publishing fixes the setting.
- Every version has the pattern's policy, quantum, order at ties, number of processes and number of steps, and reveals all that the pattern reveals. None has an arrival more than 3 after the pattern's latest, or work more than 3 above its largest.
- No list of picks earns full marks in two versions, or in a version and the pattern, whichever way the ties go. Nor may full marks in one be just the beginning of full marks in another.
- In any order of the letters, no version has the arrivals and amounts of work of the pattern, another version, a worked example or anything that practice can deal.
- Every student is dealt a version when it's published or she joins, even if she has been promoted or it has closed. It's chosen at random from those that have been dealt the fewest times, counting students who were removed.
- A student's version never changes, and she's shown and marked on that one alone. Nothing that she's sent has its number, the pattern, another version, or who shares hers.

## Other rules

### Decisions and ties
- There's a decision at time 0, at every arrival, when a process finishes, and when a turn ends while another process is waiting. Staying idle is one of the choices.
- In round robin, a process that arrives just as another's turn ends ties with it, whether they compete at once or after others that had waited longer. Either side of any tie is right, but the app has to take one in a solution or a correction, and there's no setting for which. In round robin, a process that hasn't run yet goes first, and of those the earliest letter. Under the other policies, and in round robin's old order, the running process carries on if it may, and otherwise the earliest letter runs.
- An instructor is told beside a solution if it has the old order. The only drafts that have it are older ones with versions, which are shown in that order. Such a draft can't be published until it's saved again, which draws new ones.
- After each pick, the page scrolls as far as it must to show the verdict, its reason and the confusion that's blamed.

### Exercises and practice
- An exercise has 2 to 6 processes, which arrive from 0 to 30 and need 1 to 30 units. A quantum is 1 to 10.
- An exercise closes when it's due, or when its instructor closes it. A due date can't be set in the past, and reopening drops one that has passed. Moving or clearing one that has passed reopens the exercise, unless its instructor closed it.
- A draft has no results or attempts. Its instructor is told that it hasn't been published, and anyone else is refused as if it didn't exist.
- A duplicate is a draft with no due date. Its title gains " (copy)" if that fits in a title's 80 characters.
- A draft gets new versions when its pattern changes or the setting is turned on, and loses them when it's turned off. A duplicate draws its own. They come from a random search of limited length, so a pattern that allows very few may get fewer than it could. Publishing is refused if they've changed since the screen showed the draft.
- The editor says that an exercise reveals a confusion only if nobody who has it can get full marks, whichever way the ties go.
- A made-up problem has four processes, and reveals all of its policy's confusions. In a suggestion, A arrives at 0 needing 3 to 7 units, and the others arrive from 1 to 8 needing 1 to 6. In practice, A needs 2 to 8 and the others arrive by 10, with at least one number that a suggestion can't have.

### Marks and results
- An attempt's mark is out of its own steps, whose number can depend on the side of a tie that she took. An instructor sees an unfinished attempt's mark out of all its steps, on every screen. Its student sees it out of those that she has answered.
- An exercise has one worth for the whole class: the number of steps in the solution that the editor shows. A student earns that worth times her right picks, divided by what her attempt is out of, to the nearest hundredth of a mark. Her total is all that she has earned, as a percentage of the worth of every published exercise.
- An exercise's average is the share that those who finished got right of all their steps. Totals and averages are to the nearest percent, and in every rounding, halves go up.
- A slip is put down to the confusion that explains the most slips in that attempt, and then to the one that agrees with the most picks. So a later slip can change the diagnosis of an earlier one. A slip that fits none isn't blamed on any.
- Among an exercise's hardest decisions, two students faced the same one if it came at the same time and had the same reason. Its row says what had just happened for one of those who slipped.
- With versions, the hardest decisions are situations instead. Each answered step counts under the first that fits: nothing is ready, the CPU is free, a turn ends, or a process arrives while another runs. Each that has a slip gets a row, with the most wrong picks first, and equal rows in that order.

### Classes and people
- A class can be renamed, but not deleted.
- Removing a student replaces the class's code, and takes her out of its results. Her answers are kept, and count again if she rejoins.
- A student who is promoted stays in her classes, keeps her marks and can review her attempts. Once she's demoted, she may answer again. An instructor who is demoted can't open her classes until she's promoted again.
- Anyone can take any name, so an instructor sees each student's email address beside hers. Under a confusion, each student is a separate entry, with her address in a column of its own. A name doesn't change how anything else is drawn, and one that's too long for a table's column or the top bar is cut short there.
