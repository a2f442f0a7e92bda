# Notes

## Open questions
- **In round robin, who goes first if a process arrives just as another's turn ends?** Textbooks differ, and the brief says to accept any choice that the policy allows. So it's a tie, and either order is right.
- **Should a closed exercise show its whole solution?** It doesn't. An instructor can reopen it, and a student could then answer steps that she had been shown.

## Rules that must always hold

Who may see and do what:
- A visitor can only sign in, create a student's account or reset a password.
- A student joins a class with its code. She sees its published exercises and her own attempts, and never a draft or anything of another student's.
- An instructor creates classes. Only a class's own instructor can change it, set its exercises, remove its students or see their marks.
- An admin is an instructor who also invites people, gives out roles and disables accounts. That doesn't let them into anyone else's class.

Marking:
- Any choice that the policy allows is accepted, and the timeline goes on from that choice.
- One slip costs one mark. The timeline goes on from a choice that the policy allows.
- Nothing on a timeline runs before it has arrived or after it has finished, and the CPU is never idle while something is ready.
- A confusion is only blamed for a wrong pick that it would have made.

Answering:
- A student isn't shown a step's solution until she has answered it.
- Steps are answered in order. An answer is never changed or removed, so no step is answered twice.
- Only a student of the class can answer, only for herself, and only while the exercise is open.
- A published exercise's processes and policy never change, and one that has been answered is never deleted.
