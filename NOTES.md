# Notes

## Open questions about the spec

None.

## Rules that must always hold

1. My finished copy has every page exactly once and in order, whenever its worker sends them.
2. Two workers' pages are joined only when the second has repeated at least one page of mine, and
   every repeated page that I keep matches byte for byte.
3. I never get half a page, and no worker is restarted from half a restart point.
4. When pages have to go, I'm told exactly which, before I get any that replace them.
5. A restart point goes only to a compatible worker, and only while the pages before it still stand.
6. A worker that has been replaced can't add to my answer, and I never get a page of someone else's.
7. If a worker dies and a compatible one is free, my answer goes on from the latest usable point.
   It does so at once after its first loss since it last got further, and after a pause of 1 to 2 s
   after each later one.
8. The inputs of questions that no worker has begun never hold more than a quarter of the relay's
   memory limit. That counts whole inputs only, and not one that's still arriving, or a connection's
   own memory.
9. A question that crashes each worker at once fails after eleven at most. One that hangs its
   workers may hang more.
10. However often I rejoin, and from whichever bookmark, my finished copy has every page exactly
    once and in order, and none that was cut.
11. Only its owner can read or cancel a kept answer.
12. Until its ending has been sent, a kept answer is never forgotten early unless I ask. So it keeps
    its place, and an owner with 1,000 of those gets `too-many-questions`.
13. An owner never has more than 1,000 questions.
14. Making a place for my question never costs another owner an answer.
15. Finished books that could be forgotten never get a question refused, an answer failed, or a
    caller or a worker cut off.
16. No finished book goes for work that hasn't arrived yet while together they hold a quarter of the
    memory limit or less.

## Other rules

PROTOCOL.md has the rules of the wire. Beyond those:

- "Compatible" is with the worker that last added a page, and not with the one that has just died.
- "Another worker" is one that's free at that moment. The relay doesn't wait for a busy one, so a
  lone worker is believed, even if it says that the book has no pages.
- A discard runs from the first page that differs, and leaves at least one matched page past the
  restart point. The pages before that point stay, though the new worker never repeated them.
- Pages that replace discarded ones aren't further until they pass the old length. Until then ten
  counted losses fail the answer, even if each of those workers added pages.
- An answer to `ask` ends with its caller's connection. One to `keep` goes on, and is forgotten when
  its owner says so, or after `--keep` with no connection. Both end with the relay.
- An ending has been *sent* once all of it was written to the answer's connection, whether or not it
  arrived. It stays sent, even if the caller then rejoins from an earlier bookmark and leaves again.
- Finished answers are forgotten to make room in memory for an input, a page or a point, and for all
  the connections that have signed in and the bodies that have begun to arrive on them. So in a
  crowd, even a rejoin can cost some. They aren't forgotten for the quarter in rule 8.
- Rule 16 counts the bytes of those books' inputs, pages and restart points. A book only goes early
  if the newer ones hold more than the quarter without it.
- One owner can fill the memory with kept answers that it never reads, even ones that have failed
  with `relay-full`. Everyone's questions are then refused until `--keep` runs out.
- Finished answers that go to make room in memory stay gone, even if the question is then refused.
  One that's too large for the relay costs them all. Room for a body over 64 KiB is made when its
  line arrives, even if the body never does.
- A question from an owner that has 1,000 takes the place of one of that owner's finished answers:
  the one that has had no connection for longest, of those whose ending has been sent. A question
  that's refused takes no place.
- Room in memory is made first. If that costs the owner an answer, it needs no other place.
- A page that was cut is discarded on a rejoin, even if the same bytes have taken its place.
- A word that isn't spelled exactly as a bookmark, or is for pages that the answer never had, gets
  `unknown-answer`.
- A connection that was replaced is told `failed forgotten` if the answer has gone by the time that
  it's between messages.
- An answer keeps its three newest restart points. One from before page 1, or from a worker that's
  still repeating pages, isn't kept.
- An answer that has waited 30 s for a compatible worker may go to one of the same kind with another
  format. That worker gets no point but one in its own format, and its repeats are compared as
  usual. A pause counts toward those 30 s.
- Once an answer has waited out its 30 s, it doesn't wait them again until a worker has added a
  page, even one in place of a discarded page. A compatible worker is still preferred. Shorter waits
  don't add up.
- The turn of the oldest or the newest worker lasts until the next loss, so it also decides who
  takes over after a difference or a `bad-point`. A worker's age runs from its `hello`.
- A worker that has differed can get the answer again, but only if no other compatible one is free.
- Every third worker lost without the answer getting any further drops the point that it was given.
- Workers that go down together are one loss. A worker isn't counted if it's lost within a second
  of a counted loss, or if it times out and has said nothing since that second.
- A question waits for a worker for as long as its caller stays or it's kept, and a worker that
  keeps saying `alive` keeps its run.
- The time spent sending a worker an order doesn't count toward its silence, but doesn't restart it
  either. If it stops partway through a message of its own meanwhile, reading the order only excuses
  that on Linux, and for 150 s.
- A caller that's behind is told to discard only the pages that it was sent. One that reads nothing
  for a minute while pages are waiting is dropped, and so may be one that reads under 6 KB a second.
- An answer fails just after the page that takes it over a quota, so its caller gets that page.
- A question counts as begun from when it's first given to a worker, even if it later waits again.
  All callers share the quarter in rule 8, so one can fill it, and then the others' questions are
  refused unless a worker is free.
- While memory is short, each answer that a worker reports on fails, whatever its size. A failed or
  finished answer keeps its memory until its caller has been sent all of it, or if it's kept, until
  it's forgotten. A failed one's restart points are freed at once.
- If the pages that failed those answers take the memory from 70% of the limit to 75%, a worker that
  adds another is disconnected, and no new one is let in. Rejoining and forgetting still work.
- A page or a point over 64 KiB that there's no memory to read is skipped. Its answer fails with
  `relay-full` without it, and its worker is only stopped.
- If more bodies arrive together than fit with no finished books left, their senders wait or get
  `failed relay-full`. A worker that's dropped in that way is lost like any other.
- A worker that sends a page or a point over the size limit is lost like any other, so the caller
  ends up with `workers-failing`, and not `too-large`.
