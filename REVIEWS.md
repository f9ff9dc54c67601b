# Reviews

## 2027-01-09, at 4053df7

Two bugs, both when memory is nearly full. Finished kept books get it there in ordinary use, since
they stay until the room is wanted. I found no wrong page, wrong join or leak between owners.

In both bugs, "full of finished books" means this. With `STET_MEMORY=512M`, ann has had 220 books
kept, one after another, each of 20 pages of 100,000 bytes. She read each to its `done` and closed.
The relay still holds about 160 of them, and may forget any.

### Bug 1: questions that arrive together are refused, though finished books could go

**Input.** The relay is full of finished books. Twenty workers are `ready big v1`, and `--silence`
is 10m. Twenty of bob's connections each send `ask big 8388608` at once, and then the input at
0.8 MiB a second, in a piece every 0.1 s. Each worker ends its run with `end 1 0`.

**Right answer.** All twenty get `done 0`. PROTOCOL.md says that before the relay refuses a question
for lack of memory, it forgets as many finished answers as it needs. NOTES.md says that they go to
make room for an input, a page or a point. Without ann's books, all twenty finish within 16 s.

**What it did.** It let the inputs in one at a time. Nine got `done 0`, and the other eleven got
`failed relay-full` after 67 s. Afterward 143 of ann's books, about 290 MB, could still be rejoined.

The same happens in other shapes, each of which works without the finished books:

| Memory, and ann's books | What arrives at once | What it did | Books left |
|-|-|-|-|
| 512M, 220 | A page of 8 MiB from each of 20 workers, over 10 s | 11 workers dropped with `failed relay-full` | 143 |
| 512M, 220 | 4 inputs of 32 MiB, over 40 s | 2 callers reset, with no `failed` line | 101 |
| 2G, 800 | 30 inputs of 16 MiB, over 10 s | 14 got `failed relay-full` | 595 |
| 128M, 60 | 200 `keep` of 60,000 bytes, each in two halves 2 s apart | 59 got `failed relay-full` | 34 |
| 128M, 60 | 200 such pages, from 200 workers | 35 workers dropped with `failed relay-full` | 35 |

The last two are the quickest to repeat. Their clients had all been welcomed before any sent a body.

### Bug 2: a long discard resets ten good workers, and fails the answer

**Input.** The relay is full of finished books. Ann sends `keep big 0` and closes. A worker sends
400,000 pages of 16 bytes and no restart point, and is lost. The next one gets `start 1 0`, and
sends `page 1 1 5` with `other`, and `end 1 1`. Whenever it's cut off, it connects and does the
same.

**Right answer.** A lone worker is believed, so the old pages are cut, and a rejoin ends with
`done 1`. The book is within the limit of a million pages, and finished books should go before an
answer fails for memory. With 200,000 pages, or with a million and no finished books, that's what
happens.

**What it did.** It reset the worker's connection with no `failed` line, and logged
`task stopped: Memory` with a stack trace. It did so ten times in 18 s, and then the answer ended
with `failed workers-failing`, though those ten had done nothing wrong. 143 finished books were
left. A million pages fail the same way with 1G and 420 books.

They also do with 128M and no other books. There nothing could be forgotten, but PROTOCOL.md's word
for a lack of memory is `relay-full`.

### For the owner to decide

README.md or NOTES.md names each of these. I tried them, and each could hurt a user.

- **A book that nobody read can count as sent.** A caller sent `keep` and read only `kept`. Its ten
  pages of 5,000 bytes and their `done` fitted in the socket's buffer, and then it closed. Its
  owner's 1,000th later question took that book's place. A caller whose network has just dropped
  would lose its book in the same way, before `--keep` has run out.
- **Finished books that were never fetched still use up the 1,000.** With 1,000 of them, the next
  `keep` got `failed too-many-questions`. The ticket lets any ended answer with no connection go.
  This is the open question in NOTES.md.
- **One line can cost every owner its finished books.** With 256M and just 10 MB of ann's books, bob
  sent `ask book 67108864` and closed, with no input. All her books were gone.
- **One owner can shut out the rest.** With 256M, 81 unread books of 2 MB got everyone
  `failed relay-full` until `--keep` ran out. With 512M, two 64 MiB questions of a kind that no
  worker has got another owner's one-byte question refused, as no worker was free for it.
- **A lone worker can empty a book.** It took over after two pages and said `end 1 0`. The caller
  got `discard 1 2` and `done 0`.

### What else I tried

All of it ran against the built program on real sockets, and went as documented.

- Thirty workers that died mid-page, differed, ended early and refused points, for 24 callers that
  rejoined from random bookmarks. Each page held a hash of all before it, so a bad join would show.
  All 2,436 finished copies were right, after 527 discards and 4,708 rejoins.
- Odd lines, sizes and kinds, pages that look like messages, forged bookmarks and another owner's.
- Workers that go silent mid-page, or send or read slowly, and a question that crashes each one.
- Ten questions at once from a full owner, and 5,000 in a row from one with a single place to reuse.
- A shutdown and a restart, 4,000 strangers with half a `hello`, and running out of connections.
- Tens of thousands of books of mixed sizes through a small memory, one at a time, and many large
  answers expiring together.
- 10,000 waiting questions and 200 workers. Serving them took 13 s, against 0.1 s for 1,000.
