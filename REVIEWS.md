# Reviews

## 2027-01-09, at 4053df7

Two bugs, both when memory is nearly full. Finished kept books get it there in ordinary use, since
they stay until the room is wanted. I found no wrong page, wrong join or leak between owners.

In both bugs, "full of finished books" means this. With `STET_MEMORY=512M`, ann has had 220 books
kept, one after another, each of 20 pages of 100,000 bytes. She read each to its `done` and closed.
The relay still holds about 160 of them, and may forget any.

### Bug 1: questions that arrive together are refused, though finished books could go

**Input.** The relay is full of finished books. Twenty workers are `ready big v1`, and `--silence`
is 10m. Twenty of bob's connections each send `ask big 8388608` at once, and then the input at
0.8 MiB a second, in a piece every 0.1 s. Each worker ends its run with `end 1 0`.

**Right answer.** All twenty get `done 0`. PROTOCOL.md says that before the relay refuses a question
for lack of memory, it forgets as many finished answers as it needs. NOTES.md says that they go to
make room for an input, a page or a point. Without ann's books, all twenty finish within 16 s.

**What it did.** It let the inputs in one at a time. Nine got `done 0`, and the other eleven got
`failed relay-full` after 67 s. Afterward 143 of ann's books, about 290 MB, could still be rejoined.

The same happens in other shapes, each of which works without the finished books:

| Memory, and ann's books | What arrives at once | What it did | Books left |
|-|-|-|-|
| 512M, 220 | A page of 8 MiB from each of 20 workers, over 10 s | 11 workers dropped with `failed relay-full` | 143 |
| 512M, 220 | 4 inputs of 32 MiB, over 40 s | 2 callers reset, with no `failed` line | 101 |
| 2G, 800 | 30 inputs of 16 MiB, over 10 s | 14 got `failed relay-full` | 595 |
| 128M, 60 | 200 `keep` of 60,000 bytes, each in two halves 2 s apart | 59 got `failed relay-full` | 34 |
| 128M, 60 | 200 such pages, from 200 workers | 35 workers dropped with `failed relay-full` | 35 |

The last two are the quickest to repeat. Their clients had all been welcomed before any sent a body.

### Bug 2: a long discard resets ten good workers, and fails the answer

**Input.** The relay is full of finished books. Ann sends `keep big 0` and closes. A worker sends
400,000 pages of 16 bytes and no restart point, and is lost. The next one gets `start 1 0`, and
sends `page 1 1 5` with `other`, and `end 1 1`. Whenever it's cut off, it connects and does the
same.

**Right answer.** A lone worker is believed, so the old pages are cut, and a rejoin ends with
`done 1`. The book is within the limit of a million pages, and finished books should go before an
answer fails for memory. With 200,000 pages, or with a million and no finished books, that's what
happens.

**What it did.** It reset the worker's connection with no `failed` line, and logged
`task stopped: Memory` with a stack trace. It did so ten times in 18 s, and then the answer ended
with `failed workers-failing`, though those ten had done nothing wrong. 143 finished books were
left. A million pages fail the same way with 1G and 420 books.

They also do with 128M and no other books. There nothing could be forgotten, but PROTOCOL.md's word
for a lack of memory is `relay-full`.

### For the owner to decide

README.md or NOTES.md names each of these. I tried them, and each could hurt a user.

- **A book that nobody read can count as sent.** A caller sent `keep` and read only `kept`. Its ten
  pages of 5,000 bytes and their `done` fitted in the socket's buffer, and then it closed. Its
  owner's 1,000th later question took that book's place. A caller whose network has just dropped
  would lose its book in the same way, before `--keep` has run out.
- **Finished books that were never fetched still use up the 1,000.** With 1,000 of them, the next
  `keep` got `failed too-many-questions`. The ticket lets any ended answer with no connection go.
  This is the open question in NOTES.md.
- **One line can cost every owner its finished books.** With 256M and just 10 MB of ann's books, bob
  sent `ask book 67108864` and closed, with no input. All her books were gone.
- **One owner can shut out the rest.** With 256M, 81 unread books of 2 MB got everyone
  `failed relay-full` until `--keep` ran out. With 512M, two 64 MiB questions of a kind that no
  worker has got another owner's one-byte question refused, as no worker was free for it.
- **A lone worker can empty a book.** It took over after two pages and said `end 1 0`. The caller
  got `discard 1 2` and `done 0`.

### What else I tried

All of it ran against the built program on real sockets, and went as documented.

- Thirty workers that died mid-page, differed, ended early and refused points, for 24 callers that
  rejoined from random bookmarks. Each page held a hash of all before it, so a bad join would show.
  All 2,436 finished copies were right, after 527 discards and 4,708 rejoins.
- Odd lines, sizes and kinds, pages that look like messages, forged bookmarks and another owner's.
- Workers that go silent mid-page, or send or read slowly, and a question that crashes each one.
- Ten questions at once from a full owner, and 5,000 in a row from one with a single place to reuse.
- A shutdown and a restart, 4,000 strangers with half a `hello`, and running out of connections.
- Tens of thousands of books of mixed sizes through a small memory, one at a time, and many large
  answers expiring together.
- 10,000 waiting questions and 200 workers. Serving them took 13 s, against 0.1 s for 1,000.

## 2027-01-09, a second review, at 9dc9c01

Four more bugs, numbered on from the two above. The code hasn't changed since that review. I found
no wrong page or wrong join, and no line inside a page.

### Bug 3: a 24 MB answer fails for memory in a 512M relay that holds no other

**Input.** `STET_MEMORY=512M`, and every page has 2,000 bytes. Bob sends `ask long 0`, and reads his
pages as they come. Meanwhile ann has 600 books of 400 pages kept, one after another, and reads each
to its `done` and closes. Bob's worker sends one page each time that she has read 20. After her last
book, it sends its first restart point, of 8 MiB, then page 12,001 and `end`.

**Right answer.** Bob gets `done 12001`. His answer and its point come to 33 MB, and all else is
finished books, which PROTOCOL.md says go before an answer fails for memory. He does get it if the
same 12,000 pages come before ann's books and not among them, and then 356 of her books stay. He
also does if she uses `ask`, and the relay then peaks at 29 MB.

**What it did.** It forgot every one of ann's books, 385 of them, and still gave bob
`failed relay-full` after page 12,000. It did so in four runs of four, which take 5 s each. Unlike
bug 1, no two large bodies arrive together, and no book is left.

| Memory, and ann's books | Bob's answer | What it did |
|-|-|-|
| 128M, 600 of 100 pages | 6 MB, and a point of 2 MiB | `failed relay-full`, and all her books gone |
| 2G, 900 of 1,000 pages | 90 MB, and a point of 32 MiB | The same |
| 128M, 700 of 200 pages of 800 bytes | 2.3 MB of such pages, one for 50 of hers | A third answer, of 100,000-byte pages, got `failed relay-full` at 6.7 MB, and all her books were gone |

### Bug 4: a caller that pauses for 2 s is reset, and loses a finished answer

**Input.** The relay is full of finished books, as in the first review. Two of bob's connections
send `ask big 0`. Their two workers each send one page of 8 MiB at the same time, and `end 1 1`.
Each caller is busy for 5 s before it reads.

**Right answer.** Both get `done 1`. NOTES.md gives a caller that reads nothing a minute, and
finished books should go before an answer does. Without ann's books, eight such callers all finish.

**What it did.** It reset one of them after 2.3 s, with no `failed` line, which cancels an `ask`.
140 finished books were left. With eight callers it reset seven, and left 118. The log says
`memory is low, so a peer has 2 s to read more of a large response`. That's the listener's rule, but
only the finished books made memory low. Twenty callers with pages of 1 MiB all finished.

### Bug 5: a worker that sends pages while it reads its input never gets one through

**Input.** A fresh relay, with no memory limit set. A caller asks with an input of 8 MiB. The worker
has one thread, and lays out as it goes: it reads 64 KiB of the input, sends a page of 64 KiB, and
repeats. Whenever it's cut off, it connects again.

**Right answer.** `done 128`. PROTOCOL.md doesn't say that a worker has to read all of its input
before its first page. The same worker finishes with 4 MiB, and with 8 MiB if it reads it all first.

**What it did.** The worker's sending stalled after about 60 pages, none of which reached the
caller, and the relay reset it 30 s later. After 13 such tries and 7.5 minutes, the caller still had
no page. With `--silence 2s` and 16 MiB I let it run out: 18 resets, and `failed workers-failing`.
NOTES.md says that a worker which reads none of an order counts as dead, but this one only stopped
reading because its pages weren't taken.

### Bug 6: more workers make a long line far slower, and stall other answers

**Input.** Ten owners each send `keep book 0` 1,000 times. Then 1,000 workers say `ready book v1`,
and answer each run at once with a one-byte page, `end` and `ready`. An eleventh owner's answer, of
another kind, is getting a page every 0.2 s.

**Right answer.** The line is served in seconds, as it is by ten workers, in 5.7 s. The other answer
isn't held up.

**What it did.** It took 130 s, and one of the other answer's pages took 21 s to get through. With
5,000 questions it took 26 s. The first review saw the start of this, with 200 workers.

### For the owner to decide

README.md, NOTES.md or PROTOCOL.md names each of these, and the first review doesn't list them.

- **A restart point that can't be kept costs the whole answer,** though the book could go on without
  it. With 128M, one point of 24 MiB got a one-page answer `failed relay-full`. A point over 64 MiB
  gets its worker dropped, and after eleven the caller got `workers-failing`, which hides the reason.
- **A busy fleet can cost a caller all its pages.** A worker died after 101 pages and ten points.
  The other compatible one was alive, but busy for over 30 s. An idle one with another format then
  started over and differed, and the caller got `discard 1 101`.
- **An answer that's making headway can fail.** After a discard of 200 pages, nine workers each
  added 15 and died. At page 135 the caller got `failed workers-failing`.

### What else I tried

All of it ran against the built program on real sockets, and went as documented.

- 1,200 streams with pages of up to 900 KB, cut at a random moment by a shutdown, a rejoin, a
  `forget`, a stray line or a half-close. No `failed` line landed inside a message, and all 60
  relays had exited within 4.5 s of the signal.
- Filling the memory with unread books, and then sending pages from up to 900 workers at once. Once
  `--keep` had run out, every answer was gone, the memory was back and a new question was answered.
- Suspending the relay for longer than `--silence`. None of 50 live workers was lost.
- A worker that hangs with 10 bytes to 20 MiB of its input unread, and `stop` to one that floods.
- Callers that read 8 and 20 KB a second for 200 s, and 600,000 pages beside finished books.
- A `bad-point` with a second worker free, and very long times for `--silence` and `--keep`.
