# Notes

## Open questions about the spec

None.

## Rules that must always hold

These are in a caller's words. README.md says what *compatible*, *sent* and *finished book* mean.

1. My finished copy has every page exactly once and in order, and none that was cut. That holds
   whenever its worker sends them, however often I rejoin, and from whichever bookmark.
2. Two workers' pages are joined only when the second has repeated at least one page of mine, and
   every repeated page that I keep matches byte for byte.
3. I never get half a page, and no worker is restarted from half a restart point.
4. When pages have to go, I'm told exactly which, before I get any that replace them.
5. A restart point goes only to a compatible worker, and only while the pages before it still stand.
6. A worker that has been replaced can't add to my answer, and I never get a page of someone else's.
7. If a worker dies and a compatible one is free, my answer goes on from the latest usable point.
   It does so at once after its first loss since it last got further, and after a pause of 1 to 2 s
   after each later one.
8. The inputs of questions that no worker has begun never hold more than a quarter of the relay's
   memory limit. That counts whole inputs only, and not one that's still arriving, or a connection's
   own memory.
9. A question that crashes each worker at once fails after eleven at most. One that hangs its
   workers may hang more.
10. Only its owner can read or cancel a kept answer.
11. An owner never has more than 1,000 questions.
12. Unless I ask, my kept answer only goes before `--keep` has run out if it's a finished book. So
    until its ending has been sent, it keeps its place among my 1,000. An ending stays sent, even if
    I then rejoin from an earlier bookmark and leave again. A finished book goes early only:
    - To make room in memory for an input, a page or a point, and for all the connections that have
      signed in and the bodies that have begun to arrive on them. So in a crowd, even a rejoin can
      cost some. None goes for the quarter in rule 8.
    - For work that hasn't arrived yet, but only if the newer finished books hold more than a
      quarter of the memory limit without it. That counts their inputs, pages and restart points.
    - To make a place for a question of mine that's taken on, and never for another owner's. Room in
      memory is made first, and if that costs me an answer, I need no other place.
13. Finished books never get a question refused, an answer failed, or a caller or a worker cut off.

## Other rules

PROTOCOL.md has the rules of the wire, and README.md has the limits. These are the rest.

### Joining two workers' pages

- "Another worker" is one that's free at that moment. The relay doesn't wait for a busy one, so a
  lone worker is believed, even if it says that the book has no pages.
- A worker that has differed can get the answer again, but only if no other compatible one is free.
- A discard runs from the first page that differs, and leaves at least one matched page past the
  restart point. The pages before that point stay, though the new worker never repeated them.
- A caller that's behind is told to discard only the pages that it was sent.
- An answer keeps its three newest restart points. One from before page 1, or from a worker that's
  still repeating pages, isn't kept.
- An answer that has waited 30 s for a compatible worker may go to one of the same kind with another
  format, though a compatible one is still preferred. That worker gets no point but one in its own
  format, and its repeats are compared as usual. A pause counts toward those 30 s, and shorter waits
  don't add up. The answer doesn't wait them again until a worker has added a page, even one in
  place of a discarded page.

### Losing workers

- Workers that go down together are one loss. A worker isn't counted if it's lost within a second
  of a counted loss, or if it times out and has said nothing since that second.
- Every third worker lost without the answer getting any further drops the point that it was given.
- Pages that replace discarded ones aren't further until they pass the old length. Until then ten
  counted losses fail the answer, even if each of those workers added pages.
- The turn of the oldest or the newest worker lasts until the next loss, so it also decides who
  takes over after a difference or a `bad-point`. A worker's age runs from its `hello`.
- The time spent sending a worker an order doesn't count toward its silence, but doesn't restart it
  either. If it stops partway through a message of its own meanwhile, reading the order only excuses
  that on Linux, and for 150 s.
- A worker that sends a page or a point over the size limit is lost like any other, so the caller
  ends up with `workers-failing`, and not `too-large`.

### Callers

- A question waits for a worker for as long as its caller stays or it's kept, and a worker that
  keeps saying `alive` keeps its run.
- A question counts as begun from when it's first given to a worker, even if it later waits again.
  All callers share the quarter in rule 8, so one can fill it, and then the others' questions are
  refused unless a worker is free.
- A caller that reads nothing for a minute while pages are waiting is dropped, and so may be one
  that reads under 6 KB a second.
- An answer fails just after the page that takes it over a quota, so its caller gets that page.
- A page that was cut is discarded on a rejoin, even if the same bytes have taken its place.
- A word that isn't spelled exactly as a bookmark, or is for pages that the answer never had, gets
  `unknown-answer`.
- A connection that was replaced is told `failed forgotten` if the answer has gone by the time that
  it's between messages.

### Running short of memory

- While memory is short, each answer that a worker reports on fails, whatever its size. A failed or
  finished answer keeps its memory until its caller has been sent all of it, or if it's kept, until
  it's forgotten. A failed one's restart points are freed at once.
- If the pages that failed those answers take the memory from 70% of the limit to 75%, a worker that
  adds another is disconnected, and no new one is let in. Rejoining and forgetting still work.
- A page or a point over 64 KiB that there's no memory to read is skipped. Its answer fails with
  `relay-full` without it, and its worker is only stopped.
- If more bodies arrive together than fit with no finished books left, their senders wait or get
  `failed relay-full`. A worker that's dropped in that way is lost like any other.
