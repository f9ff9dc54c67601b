# Protocol

Callers and workers each connect over TCP to their own port. A message is one line of words, in
UTF-8, that ends in LF or CR LF. If the line has sizes, that many bytes follow it, with nothing
after them. Those bodies can hold any bytes, and the relay never looks inside one. Pages are
numbered from 1.

Both sides begin with `hello TOKEN`, and get `welcome`.

## Callers

A caller sends one message, and then only listens. Closing the connection, or just its sending side,
cancels a question unless it's kept. Until a worker of its kind is free it waits, oldest first.

The inputs of questions that no worker has begun may together hold a quarter of the relay's memory
limit. A question that would take them past that gets `failed relay-full` at once, unless a worker
is free to begin it. Its share comes back when it's begun or canceled.

| The caller sends | Meaning |
|-|-|
| `ask KIND SIZE` + input | Have a worker of this kind answer this input. |
| `keep KIND SIZE` + input | The same, but keep the answer if my connection ends. |
| `rejoin BOOKMARK` | Carry on with a kept answer, from the copy that this stands for. |
| `forget BOOKMARK` | Cancel a kept answer, and free all that it held. |

| The relay sends | What the caller does |
|-|-|
| `kept BOOKMARK` | Saves the bookmark. It's the first reply to `rejoin`, and to `keep` even if that waits. |
| `page NUMBER SIZE` + page | Adds it to its copy. It's always the next one. |
| `discard FIRST LAST` | Removes those pages and all between. LAST is always the last one that it has. |
| `done COUNT` | Keeps its copy, which is finished and has COUNT pages. The connection closes. |
| `failed REASON` | Treats its copy as unfinished. The connection closes. |
| `forgotten` | Nothing. It's the reply to `forget`, and the connection closes. |

Any page may be discarded until `done` has come. If the connection ends without `done`, the copy is
unfinished, and so is a last page that's shorter than its SIZE.

## Kept answers

`keep` is refused whenever `ask` would be. Otherwise each `page`, `discard` and `done` line has a
*bookmark* as an extra last word, as in `page 1 3 BOOKMARK`. So does a `failed` line that's the
answer's own ending, but not one that only ends the connection. A bookmark is one word of at most
100 printable ASCII characters. It stands for the answer, and for the caller's copy once it has
obeyed that whole message.

However its connection ends, a kept answer goes on, with its place in line and its worker. It counts
among its owner's 1,000 questions until it's forgotten, and toward the quarter until it's begun.

`rejoin` gets `kept` with the same bookmark. If pages of that copy have been cut since, one
`discard` names exactly those. Then come the pages that it lacks, and the ending. Every bookmark
that the answer has given works, any number of times and in any order, with any token of the same
owner. The limits on questions don't refuse it.

If the answer still has a connection, the new one takes over at once. The old one is closed, with
`failed replaced` if it's between messages. If it's partway through one, it has a second to finish
reading that, and is otherwise reset.

`forget` takes any of the answer's bookmarks, with a token of the same owner. A connection that was
receiving the answer is closed in the same way, with `failed forgotten`.

An answer, ended or not, is also forgotten once it has had no connection for `--keep` at a stretch,
and within 2 s of that. Before the relay refuses a question, fails an answer or drops a client for
lack of memory, it forgets as many as it needs of those that have no connection and whose ending has
been sent, longest unattended first. It also forgets those in advance, in the same order, but only
while the rest of them hold more than a quarter of its memory limit.

When an owner that has 1,000 questions sends `ask` or `keep`, the relay makes a place by forgetting
one of that owner's own: the longest unattended of those that have no connection and whose ending,
`done` or `failed`, has been sent. The new question joins the back of the line. If no answer can go,
it gets `failed too-many-questions`. If it has no room to wait, it gets `failed relay-full`, and no
place is made.

## Workers

A worker does one *run* at a time, and its runs are numbered from 1 on each connection. KIND says
which questions it can answer. FORMAT names the layout of its restart points, and workers with the
same KIND and FORMAT are *compatible*.

| The worker sends | Meaning |
|-|-|
| `ready KIND FORMAT` | Give me a run. Send it once at first, and once after each run. |
| `page RUN NUMBER SIZE` + page | The next page. |
| `point RUN AFTER SIZE` + state | A restart point: my state after page AFTER, which I've just sent. |
| `end RUN COUNT` | Page COUNT was the last. This ends the run. |
| `bad-point RUN` | I can't load the state that I was given. This ends the run. |
| `bad-input RUN` | Nobody can answer this question. This ends the run, and fails the answer. |
| `alive` | Nothing. A worker that's silent for `--silence` counts as dead, even between runs. |

| The relay sends | What the worker does |
|-|-|
| `start RUN SIZE` + input | Answers from page 1. |
| `resume RUN AFTER INPUT_SIZE STATE_SIZE` + input + state | Loads the state, and answers from page AFTER + 1. |
| `stop RUN` | Finishes the message that it's sending and ends that run. If the run has already ended, it does nothing. |
| `failed REASON` | Connects again, if it likes. The connection closes. |

Whatever a worker says about a run that's over is ignored.

A worker may send any number of messages before it has read all of a `start` or a `resume`, and
each takes effect as it arrives. It still has to read the rest, even if the run is over. One that
reads none of an order for `--silence` counts as dead, whatever it sends meanwhile, and one that
closes with some unread may lose its last messages.

## When a worker is lost

1. The answer goes to a compatible worker, with the latest restart point that has at least one page
   after it. If there's no such point, the worker starts from page 1.
2. The pages that it repeats are compared with those already there, and aren't forwarded. If they
   all match, its new pages follow them.
3. If one differs, or the worker ends too soon, it's stopped and another compatible worker is tried,
   if one is free and hasn't differed already. Three are tried at most.
4. Otherwise the last one is believed. The caller is told to discard from the first page that
   differs, and gets that worker's pages in their place.
5. But if that's the very first page after a restart point, no overlap would be left. The point is
   dropped instead, and it all begins again from an earlier one.

An answer gets *further* when it becomes longer than it has ever been. After its first loss since
then, it goes to the oldest free worker. After the second it goes to the most recently connected,
and so on by turns. That only chooses among workers that suit it equally well.

After that first loss it goes on at once. After each later one it pauses for 1 to 2 s. Meanwhile
free workers may go to other questions, and afterward it has its old place in line.

## Reasons for `failed`

| Reason | Cause |
|-|-|
| `bad-token`, `try-later` | The token is wrong, or the address has tried too many wrong ones. |
| `bad-message` | A message can't be read, or is out of order. |
| `bad-input` | A worker rejected the question. |
| `workers-failing` | The answer lost ten workers without getting any further. |
| `too-large` | A line is over 1,024 bytes, or a body over 64 MiB. Or the answer has passed 2 GiB or a million pages. |
| `too-many-questions` | The token's owner already has 1,000, and none of them can be forgotten to make a place. |
| `relay-full` | The relay is short of memory or connections, or has no room for the question to wait. |
| `unknown-answer` | The word names none of this owner's kept answers. Nothing has changed. |
| `replaced`, `forgotten` | Another connection has rejoined the answer, or had it forgotten. |
| `timed-out` | A worker was silent for too long, or a caller for a minute before it had asked. |
| `shutting-down` | The relay is stopping. |
