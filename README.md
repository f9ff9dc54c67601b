# Finish Another Worker's Answer

This is a TCP relay for long answers that mustn't start over when the program that's making them
crashes. It was written for a textbook's page proofs, which stream out of a layout program for many
minutes.

A *caller* connects and asks a question. The relay gives it to a *worker* that has connected, and
passes the worker's pages back as they come. Now and then the worker also sends a *restart point*,
which holds its state. If it dies, the relay gives another worker the latest usable point, compares
the pages that it repeats, and only then joins the two. If they differ, the relay tries another
worker, or tells the caller exactly which pages to discard.

An answer normally ends with its caller's connection. But a caller can have it *kept*, and then each
line that it gets has a *bookmark*, with which it can rejoin the answer if its connection drops.

You write the callers and the workers. [PROTOCOL.md](PROTOCOL.md) has their messages.

## Running it

Build the relay and start it, from this folder:

    stet build
    CALLER_TOKENS=press:demo-caller-token-01 WORKER_TOKENS=layout:demo-worker-token-01 \
      tmp/main --callers 127.0.0.1:7400 --workers 127.0.0.1:7401

It prints two lines once it's listening, and runs until you press Ctrl-C. To see a failover, leave
it running and paste this into bash in another terminal:

    exec 3<>/dev/tcp/127.0.0.1/7400    # the caller
    printf 'hello demo-caller-token-01\nask book 0\n' >&3

    exec 4<>/dev/tcp/127.0.0.1/7401    # a worker that dies partway through page 3
    printf 'hello demo-worker-token-01\nready book v1\n' >&4
    read -r <&4; read -r <&4
    printf 'page 1 1 4\none\npoint 1 1 6\nstate\npage 1 2 4\ntwo\npage 1 3 6\nthr' >&4
    exec 4>&-

    exec 4<>/dev/tcp/127.0.0.1/7401    # a worker that's told to resume after page 1
    printf 'hello demo-worker-token-01\nready book v1\n' >&4
    read -r <&4; read -r <&4; read -r <&4
    printf 'page 1 2 4\ntwo\npage 1 3 6\nthree\nend 1 3\n' >&4

    cat <&3    # prints welcome, pages 1 to 3 once each, and done 3

To see a rejoin, paste this next:

    exec 3<>/dev/tcp/127.0.0.1/7400    # a caller that has its answer kept
    printf 'hello demo-caller-token-01\nkeep book 0\n' >&3

    exec 4<>/dev/tcp/127.0.0.1/7401    # a worker
    printf 'hello demo-worker-token-01\nready book v1\n' >&4
    read -r <&4; read -r <&4
    printf 'page 1 1 4\none\n' >&4

    read -r <&3; read -r <&3           # welcome, and kept
    read -r _ _ _ bookmark <&3         # the line of page 1
    read -r page <&3                   # Its bookmark is only good once the whole page is saved.
    exec 3>&-                          # The connection drops, and the worker goes on.
    printf 'page 1 2 4\ntwo\nend 1 2\n' >&4

    exec 3<>/dev/tcp/127.0.0.1/7400
    printf 'hello demo-caller-token-01\nrejoin %s\n' "$bookmark" >&3
    cat <&3    # prints welcome, kept, page 2 and done 2

### Settings

`CALLER_TOKENS` and `WORKER_TOKENS` each hold `name:token` pairs, separated by commas. The name that
goes with a caller's token is the *owner* of its questions. Make real tokens from 16 random bytes.
Nothing is encrypted, so keep the relay on a private network or behind a TLS tunnel.

`--silence 2m` changes how long a worker may send nothing before it counts as dead, which is 30 s by
default. `--keep 1h` changes how long a kept answer may have no connection, which is 10 minutes by
default.

Answers are held in memory. `STET_MEMORY=2G` sets the relay's memory limit, which is otherwise the
container's or the machine's.

## Limits

A *finished book* is a kept answer that has no connection, and whose ending, `done` or `failed`, has
been sent. *Sent* means written to the connection in full, even if it never arrived.

- A kept answer is forgotten once it has had no connection for `--keep` at a stretch. A finished
  book may go sooner, to make room for others.
- Expect a quarter of the memory limit's worth of finished books to stay, those that were read most
  recently. With 512M, that's 68 books of 2 MB. Fewer stay, or none, when other work needs their
  room. That's once all the answers, the connections and three times the bodies that are arriving
  come to 70% of the limit. Twenty inputs of 8 MiB at once are enough to take them all from 512M.
- Finished books that are forgotten to make room in memory stay gone, even if the question is
  refused anyway. One that's too large for the relay costs them all. Room for a body over 64 KiB is
  made when its line arrives, even if the body never does.
- Books of under about 16 KB share blocks of memory with other small data, so forgetting them may
  free less than they held.
- An owner may have 1,000 questions, kept answers included. Its next one takes the place of its own
  finished book that has had no connection for longest. If it has none, the question gets
  `failed too-many-questions`.
- Answers end with the relay, even kept ones. A bookmark from before a restart gets
  `failed unknown-answer`, and never names a later answer.
- The relay can't tell a bad question from a worker that keeps crashing while all the others are
  busy. Either one fails the answer with `workers-failing`.
- Questions that haven't begun only get a quarter of the memory, but running answers can still fill
  it between them, along with kept ones whose ending hasn't been sent. Then any running one may fail
  with `relay-full`.
- One owner can fill the memory with kept answers that it never reads, even ones that have failed
  with `relay-full`. Everyone's questions are then refused until `--keep` runs out.
- A very long line of waiting questions is served slowly by a very large fleet, and holds up other
  answers meanwhile. Serving 10,000 questions took 7 s with ten workers and 134 s with 1,000, while
  another answer's page waited 27 s.

## What's proved

`stet prove` shows that these hold for any number of callers and workers, whatever they send. A
*notice* is what a caller is told: a page, a discard or its answer's ending.

**A finished copy is right.**

- A caller that obeys its notices has, at `done`, every page of its answer once and in order.
- A worker can add a page or finish the answer only when every page that's kept past its restart
  point matches its own byte for byte. There's at least one such page, unless it began at page 1.
  Once its next page has been read, that's accepted if it contradicts nothing.
- A page or a restart point is only passed on once a body of the size that its line states has been
  read in full. Small pages are packed together in memory, and each comes back as it was added.
- Each notice, and each order to a worker, is written as PROTOCOL.md spells it. A page reads back
  whatever bytes it holds, with a bookmark or without. A connection that breaks off gets no `failed`
  line, since that could land inside a page.
- Pages are cut only from the first one that the answer's worker contradicts or leaves out. A
  discard names exactly the pages that were cut after the caller got them, and comes before any that
  replace them.
- An answer's pages change only on a report from its present worker, under the run number with which
  that worker was given this question. A late report from a replaced worker changes nothing. A
  caller's notices come from its own answer and no other.

**An answer goes to a worker that can continue it.** A worker says which kind of question it
answers, and which format its restart points have. It's *compatible* with an answer if it has that
kind, and the format of the worker that last added a page.

- The worker on an answer is of the question's kind. It's given the latest kept point that's in its
  own format and has a page after it. The pages before that point are still the ones that the
  point's author had.
- No change leaves an answer waiting while a compatible worker is free, and a free worker never goes
  to a newer question while an older one that it's compatible with is left waiting.
- The one exception is a pause, during which no worker has the answer. Each loss of a worker but the
  first in a row begins one, and nothing else does. It's set for 1 to 1.5 s, and the first tick of
  the relay's timer after that ends it.
- Losing a worker fails an answer only on the tenth loss that the relay counts. If the answer goes
  on, only every third counted loss can cost it any restart points.

**A kept answer can be rejoined, and only by its owner.**

- Each notice has a bookmark that stands for the copy which it leaves, and no later page or cut
  changes which copy that is. A bookmark is at most 100 digits and dots, and reads back.
- A rejoin goes on from exactly that copy, so the finished copy is right however often the caller
  rejoins. Its discard is of just the pages that a later cut took. A connection that has been
  replaced can take no more notices, and its going changes nothing.
- `rejoin` and `forget` succeed just when the bookmark is for an answer of the owner who signed in.
  Otherwise they change nothing.
- The end of its connection leaves a kept answer as it was, with its worker. Unless its owner asks,
  it's never forgotten while it has a connection. Without one, it goes only when its time has run
  out or, once it's a finished book, to free memory or to make a place for its owner's new question.

**The relay keeps to its quotas.**

- A client can't ask or work until its token has been accepted.
- The inputs of questions that no worker has begun never add up to more than their quota, leaving
  out those that are still arriving. That quota only gets a question refused if it doesn't fit and
  no worker of its kind is left free.
- An owner never has more questions than its quota. When the relay counts an owner as full, taking
  on its question costs it exactly one answer, which is its finished book that has had no connection
  for longest. It gets `too-many-questions` only if it has no finished book. No place is made for an
  owner that isn't counted as full.
- Making a place never costs another owner an answer. Making room in memory can cost any owner its
  finished books, and is done first.
- When finished books are trimmed ahead of need, the arithmetic is right. Given their sizes, oldest
  first, just those are chosen whose going leaves more than their quota.
- A question is only taken on after a check that there's memory for it. If a client that's turned
  away for lack of memory or connections is told anything, it's `failed relay-full`.
- Skipping a page or a point for lack of memory fails one answer at most, with `relay-full`, and
  counts no loss.

The proofs stop here:

- They show that a finished copy is right, and not that you'll get one. They'd still hold if a
  worker's report failed an answer, or dropped its points, for no good reason.
- They say what a step does if it finishes. They don't show that nothing panics, or that a waiting
  connection is ever woken. A step that runs out of memory is dropped, and its connection may be
  reset with no goodbye.
- They don't say when memory counts as short, so they'd still hold if the relay refused questions or
  forgot finished books with room to spare.
- They assume the claims of Stet's libraries, and don't cover what the listener does with the bytes
  that it's given, or how a token is checked.
- They follow each change to the shared state, and each connection's loop. That the state starts
  empty and is kept intact between changes is only tested.
- The pages that a point's author had are the ones that it sent or was resumed after. The relay
  can't see inside a restart point, so comparing the overlap is its only check of one.

The relay also checks at run time that a worker is ready when it's assigned, and that nothing is
added to an answer that has ended. A failed check drops that change.

## What's only tested

Tests show each of these on many cases, but nothing proves them.

- The relay notices a worker that's dead, silent or hung, and a caller that has left or stopped
  reading.
- It chooses among compatible workers so that an answer survives a rolling restart. A worker with
  another format only starts over after 30 s. When pages differ, other free workers are tried before
  the caller is told to discard.
- A pause ends within 2 s. Once an answer is longer than it has ever been, its next loss is a first
  one again.
- Workers that go down together count as one loss. A good restart point stays, and every third
  counted loss costs just the point that the worker was given, so that the next begins earlier.
- The relay gives up when it should and not before. A question that crashes each worker at once
  fails after eleven at most.
- A kept answer's time with no connection is counted from the end of its last one. That decides
  which finished book goes first, and when `--keep` runs out. The answer goes within 2 s of that.
- A connection that has lost its answer is closed, even if it's stuck.
- Finished books are forgotten, longest unattended first, before a question is refused, an answer
  fails or a client is cut off for lack of memory. How much room that takes is an estimate, which
  errs toward forgetting. Until their room is needed, a quarter of the memory's worth of them stay.
- A worker is heard while it's sent an order, and no `failed` line lands inside that order. A caller
  has its minute to read even while memory is low.
- An answer fails with `relay-full` when memory runs short for its page or its point. If that body
  is skipped, just its own bytes are read past.
- An owner's quota is 1,000, and it isn't counted as full with fewer. A question that's refused with
  `relay-full` takes no answer's place.
- The quota for waiting questions is a quarter of the memory limit. The other quotas and size limits
  are those in PROTOCOL.md.
- No two answers have the same bookmarks, even across a restart. That rests on 112 random bits.
- A well-formed line is accepted, and `failed` is followed by the right reason.
- A shutdown tells both sides, and doesn't wait for their answers.
- The log holds no token, question, page or point.

No test has a client get `try-later`, which only a public address can, or be turned away for lack
of connections.

`stet test` runs the tests in src/. Those in src/scenes/ play callers and workers against the real
program on a simulated network. Another runs a random fleet of workers that die and disagree, for
callers that rejoin from any of their bookmarks.

`stet test --scripts` also runs the scripts in test/, which use the built relay on real sockets.
Each is named for what it tries, and their helpers are in test/support/. They fail over and rejoin
with a 2 GiB answer and with a million pages, and fail over 200 answers at once. They also go past
the limits, fill an owner's 1,000 places, run the relay out of memory, and give it work while its
memory is full of finished books.

[NOTES.md](NOTES.md) has the rules that a change has to keep.
