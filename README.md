# Finish Another Worker's Answer

A TCP relay that streams a long answer, page by page, from a worker to a caller. If the worker
dies, the relay gives another the latest usable restart point, compares the pages that it repeats,
and only then joins the two. If they differ, it tries another worker, or tells the caller exactly
which pages to discard. A caller can also have its answer kept, and come back to it if its own
connection drops. [PROTOCOL.md](PROTOCOL.md) has the messages and the limits.

## Running it

    stet build
    CALLER_TOKENS=press:demo-caller-token-01 WORKER_TOKENS=layout:demo-worker-token-01 \
      tmp/main --callers 127.0.0.1:7400 --workers 127.0.0.1:7401

Each variable holds `name:token` pairs, separated by commas. Make real tokens from 16 random bytes.
Nothing is encrypted, so keep the relay on a private network or behind a TLS tunnel. `--silence 2m`
changes how long a worker may send nothing before it counts as dead, which is 30 s by default.
`--keep 1h` changes how long a kept answer may have no connection, which is 10 minutes by default.
Answers are held in memory. `STET_MEMORY=2G` sets the relay's memory limit, which is otherwise the
container's or the machine's.

To see a failover, run this in bash while the relay is up:

    exec 3<>/dev/tcp/127.0.0.1/7400    # the caller
    printf 'hello demo-caller-token-01\nask book 0\n' >&3

    exec 4<>/dev/tcp/127.0.0.1/7401    # a worker that dies partway through page 3
    printf 'hello demo-worker-token-01\nready book v1\n' >&4
    read -r <&4; read -r <&4
    printf 'page 1 1 4\none\npoint 1 1 6\nstate\npage 1 2 4\ntwo\npage 1 3 6\nthr' >&4
    exec 4>&-

    exec 4<>/dev/tcp/127.0.0.1/7401    # a worker that's told to resume after page 1
    printf 'hello demo-worker-token-01\nready book v1\n' >&4
    read -r <&4; read -r <&4; read -r <&4
    printf 'page 1 2 4\ntwo\npage 1 3 6\nthree\nend 1 3\n' >&4

    cat <&3    # prints welcome, pages 1 to 3 once each, and done 3

To see a rejoin, run this next:

    exec 3<>/dev/tcp/127.0.0.1/7400    # a caller that has its answer kept
    printf 'hello demo-caller-token-01\nkeep book 0\n' >&3

    exec 4<>/dev/tcp/127.0.0.1/7401    # a worker
    printf 'hello demo-worker-token-01\nready book v1\n' >&4
    read -r <&4; read -r <&4
    printf 'page 1 1 4\none\n' >&4

    read -r <&3; read -r <&3           # welcome, and kept
    read -r _ _ _ bookmark <&3         # the line of page 1
    read -r page <&3                   # Its bookmark is only good once the whole page is saved.
    exec 3>&-                          # The connection drops, and the worker goes on.
    printf 'page 1 2 4\ntwo\nend 1 2\n' >&4

    exec 3<>/dev/tcp/127.0.0.1/7400
    printf 'hello demo-caller-token-01\nrejoin %s\n' "$bookmark" >&3
    cat <&3    # prints welcome, kept, page 2 and done 2

## Limits

- A kept answer is forgotten once it has had no connection for `--keep` at a stretch. If its ending
  has been sent, it may go sooner, to make room for others.
- Expect a quarter of the memory limit's worth of finished books to stay, those that were read most
  recently. With 512M, that's 68 books of 2 MB. Fewer stay, or none, when other work needs their
  room. That's once all the answers, the connections and three times the bodies that are arriving
  come to 70% of the limit. Twenty inputs of 8 MiB at once are enough to take them all from 512M.
- Books of under about 16 KB share blocks of memory with other small data, so forgetting them may
  free less than they held.
- An owner may have 1,000 questions, kept answers included. Its next one takes the place of the
  finished answer of its own that has had no connection for longest. Only one whose ending has been
  sent can go, and if there's none, the question gets `failed too-many-questions`.
- Answers end with the relay, even kept ones. A bookmark from before a restart gets
  `failed unknown-answer`, and never names a later answer.
- The relay can't tell a bad question from a worker that keeps crashing while all the others are
  busy. Either one fails the answer with `workers-failing`.
- Questions that haven't begun only get a quarter of the memory, but running answers can still fill
  it between them, along with kept ones whose ending hasn't been sent. Then any running one may fail
  with `relay-full`.
- One owner can fill the memory with kept answers that it never reads. Everyone's questions are then
  refused until `--keep` runs out.
- Finished answers that are forgotten to make room in memory stay gone, even if the question is
  refused anyway. One that's too large for the relay costs them all. Room for a body over 64 KiB is
  made when its line arrives, even if the body never does.
- A very long line of waiting questions is served slowly by a very large fleet, and holds up other
  answers meanwhile. Serving 10,000 questions took 7 s with ten workers and 134 s with 1,000, while
  another answer's page waited 27 s.

## What's proved

These hold for any number of callers and workers, whatever they send. The numbers are those of the
rules in [NOTES.md](NOTES.md). An *owner* is the name that goes with a caller's token, and a
*notice* is a `page`, a `discard` or an answer's ending.

1. A caller that obeys the relay's notices has, at `done`, every page of its answer once and in
   order.
2. A worker can add a page or finish the answer only when every page that's kept past its restart
   point matches its own byte for byte. There's at least one such page, unless it began at page 1.
   Once its next page has been read, that's accepted if it contradicts nothing.
3. A page or a restart point is only passed on once a body of the size that its line states has been
   read in full. Each notice and order is written as PROTOCOL.md spells it, and a page reads back
   whatever bytes it holds, with a bookmark or without. A connection that breaks off gets no
   `failed` line, since that could land inside a page.
4. Pages are cut only from the first one that the answer's worker contradicts or leaves out. A
   discard names exactly the pages that were cut after the caller got them, and comes before any
   that replace them.
5. The worker on an answer is of the question's kind. Any restart point that it was given is in its
   own format, and the pages before that point are still the ones that its author had.
6. An answer's pages change only on a report from its present worker, under the run number with
   which that worker was given this question. A late report from a replaced worker changes nothing.
   A caller's notices come from its own answer and no other.
7. No change leaves an answer waiting while a compatible worker is free, and a free worker never
   goes to a newer question while an older one that it's compatible with is left waiting. Compatible
   here means with the worker that last added a page. A worker is given the latest kept point that's
   in its format and has a page after it.

   The one exception is a pause, during which no worker has the answer. Each loss of a worker but
   the first begins one, and nothing else does. It's set for 1 to 1.5 s, and the first tick of the
   relay's timer after that ends it.

   Losing a worker fails an answer only on the tenth counted loss. If the answer goes on, only every
   third counted loss can cost it any restart points.
8. The inputs of questions that no worker has begun never add up to more than their quota, leaving
   out those that are still arriving. That quota only gets a question refused if it doesn't fit and
   no worker of its kind is left free.

Rule 9 is only tested. For kept answers:

10. Each notice has a bookmark that stands for the copy which it leaves, and no later page or cut
    changes which copy that is. A bookmark is at most 100 digits and dots, and reads back. A rejoin
    goes on from exactly its copy, so 1 and 4 hold however often the caller rejoins. Its discard is
    of just the pages that a later cut took. A connection that has been replaced can take no more
    notices, and its going changes nothing.
11. `rejoin` and `forget` succeed just when the bookmark is for an answer of the owner who signed
    in. Otherwise they change nothing.
12. The end of its connection leaves a kept answer as it was, with its worker. Unless its owner
    asks, it's never forgotten while it has a connection. Without one, it goes only when its time
    has run out, or after its ending has been sent, to free memory or to make a place for its
    owner's new question. *Sent* means written to the connection in full, even if it never arrived.
13. An owner never has more questions than its quota. When the relay counts an owner as full, taking
    on its question costs it exactly one answer: of those whose ending has been sent, the one that
    has had no connection for longest. It gets `too-many-questions` only if it has no such answer.
    No place is made for an owner that isn't counted as full.
14. Making a place never costs another owner an answer. Making room in memory can cost any owner
    its answers, and is done first.

Rules 15 and 16 are only tested, apart from the arithmetic of 16: given the sizes of the finished
books, oldest first, just those are chosen that leave more than the quota.

Also, a client can't ask or work until its token has been accepted, and a question is only taken on
after a check that there's memory for it. If a client that's turned away for lack of memory or
connections gets a goodbye, it's `failed relay-full`. Small pages are packed together in memory, and
each comes back as it was added. Skipping a body for lack of memory ends one answer at most, and
counts no loss.

The proofs stop here:

- They show that a finished copy is right, and not that you'll get one. They'd still hold if a
  worker's report failed an answer, or dropped its points, for no good reason.
- They say what a step does if it finishes. They don't show that nothing panics, or that a waiting
  connection is ever woken. A step that runs out of memory is dropped, and its connection may be
  reset with no goodbye.
- They don't say when memory counts as short, so they'd still hold if the relay refused questions or
  forgot finished answers with room to spare.
- They assume the claims of Stet's libraries, and don't cover what the listener does with the bytes
  that it's given, or how a token is checked.
- They follow each change to the shared state, and each connection's loop. That the state starts
  empty and is kept intact between changes is only tested.
- "Its author's pages" are the ones that the worker sent or was resumed after. The relay can't see
  inside a restart point, so comparing the overlap is its only check of one.

That a worker is ready when it's assigned, and that nothing is added to an answer that has ended,
are also checked at run time. A failed check drops that change.

## What's only tested

- Noticing a dead, silent or hung worker, and a caller that has left or stopped reading.
- Which of several compatible workers is chosen, and so surviving a rolling restart. When one with
  another format may start over, and choosing between another worker and a discard.
- That the timer ticks often enough to end a pause within 2 s, and that getting further makes the
  next loss a first one.
- Which losses are counted, and that every third costs just the point that the worker was given.
  That a good point stays kept, falling back from a bad one, and that the relay gives up when it
  should and not before. That includes rule 9's eleven workers.
- That an answer's time with no connection is counted from the end of its last one. Both `--keep`
  and the order in rule 13 rest on that.
- That the time for which answers are kept is `--keep`, and that they go within 2 s of it. Closing a
  connection that has lost its answer, even a stuck one.
- Forgetting finished answers before a question or an answer fails or a client is cut off, longest
  unattended first. How much room that takes is an estimate, which errs toward forgetting.
- That a worker is heard while it's sent an order, that no `failed` line lands inside one, and that
  a caller has its minute while memory is low. That just a skipped body's own bytes are read past.
- That an owner's quota is 1,000, and that it isn't counted as full with fewer. That a question
  which is refused with `relay-full` takes no answer's place.
- That no two answers have the same bookmarks, even across a restart. That rests on 112 random bits.
- That a well-formed line is accepted, and the other words that follow `failed`.
- That rule 8's quota is a quarter of the memory limit. The other quotas and size limits, running
  short of memory for a page or a point, and shutting down.
- That the log holds no token, question, page or point.

The tests play callers and workers against the real program on a simulated network, and run a random
fleet of workers that die and disagree, for callers that rejoin from any of their bookmarks.
The scripts in test/ run the built relay on real sockets, and each is named for what it tries. They
fail over and rejoin with a 2 GiB answer and with a million pages, and fail over 200 answers at
once. They also go past the limits, fill an owner's 1,000 places, run the relay out of memory, and
give it work while its memory is full of finished books.

No test has a client get `try-later`, which only a public address can, or be turned away for lack
of connections.
