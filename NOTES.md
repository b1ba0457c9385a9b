# Notes

## Open questions
The brief leaves these open. Each has the answer that the program gives today.

- **When do two sessions agree?** When both hear a leak, at most 2% of the pipe's length apart.
- **What clears a pipe?** One quiet session, or two if any session has heard a leak on it.
- **Which comes first, overdue or suspicious?** Suspicious, and then the most days overdue.
- **What if a pipe sounded suspicious once, and morning came?** It's listed as unconfirmed, apart
  from both the suspect pipes and the unheard ones.

## Rules that must always hold
1. A listener is never in two sessions at once.
2. A circle of invitations never leaves everyone waiting.
3. A result counts only when both ends finished the same session.
4. A pipe is called suspect only after two separate sessions agree.
5. A dead listener, a frozen one or a noisy street doesn't keep other pipes from being heard.
6. The morning's report lists every pipe once, and never calls a pipe clear that wasn't heard.
