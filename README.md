# Finish Another Worker's Answer

A TCP relay that streams a long answer, page by page, from a worker to a caller. If the worker
dies, the relay gives another the latest usable restart point, compares the pages that it repeats,
and only then joins the two. If they differ, it tries another worker, or tells the caller exactly
which pages to discard. [PROTOCOL.md](PROTOCOL.md) has the messages and the limits.

## Running it

    stet build
    CALLER_TOKENS=press:demo-caller-token-01 WORKER_TOKENS=layout:demo-worker-token-01 \
      tmp/main --callers 127.0.0.1:7400 --workers 127.0.0.1:7401

Each variable holds `name:token` pairs, separated by commas. Make real tokens from 16 random bytes.
Nothing is encrypted, so keep the relay on a private network or behind a TLS tunnel. `--silence 2m`
changes how long a worker may send nothing before it counts as dead, which is 30 s by default.
Answers are held in memory, so they end with the relay.

To see a failover, run this in bash while the relay is up:

    exec 3<>/dev/tcp/127.0.0.1/7400    # the caller
    printf 'hello demo-caller-token-01\nask book 0\n' >&3

    exec 4<>/dev/tcp/127.0.0.1/7401    # a worker that dies partway through page 3
    printf 'hello demo-worker-token-01\nready book v1\n' >&4
    read -r <&4; read -r <&4
    printf 'page 1 1 4\none\npoint 1 1 6\nstate\npage 1 2 4\ntwo\npage 1 3 6\nthr' >&4
    exec 4>&-

    exec 4<>/dev/tcp/127.0.0.1/7401    # a worker that's told to resume after page 1
    printf 'hello demo-worker-token-01\nready book v1\n' >&4
    read -r <&4; read -r <&4; read -r <&4
    printf 'page 1 2 4\ntwo\npage 1 3 6\nthree\nend 1 3\n' >&4

    cat <&3    # prints welcome, pages 1 to 3 once each, and done 3

## What's proved

These hold for any one answer, whatever its workers send:

- A caller that obeys the relay's notices has, at `done`, every page of the answer once and in
  order. A discard reaches to the end of its copy, and leaves only pages that still stand.
- A worker can add a page or finish the answer only when every page past its restart point matches
  its own byte for byte. There's at least one such page, unless it began at page 1. A page that's in
  order and contradicts nothing is always accepted.
- When the relay settles a difference by discarding, what's left is exactly the pages up to the last
  one that the worker matched.
- A worker is resumed from the latest kept point that's in its format and has a page after it, and
  the pages before that point are the ones that its author had.
- A page or a restart point is only passed on from a worker's connection once a body of the stated
  size has been read in full.

## What's only tested

- Getting each message to the right answer, and ignoring a worker that has been replaced.
- Reading the words of a line, and writing notices and orders as bytes.
- Noticing a dead worker, choosing the next, and choosing between another worker and a discard.
- Which restart points are kept or dropped, and when the relay gives up.
- Signing in, the quotas and shutting down.

The tests play callers and workers against the real program on a simulated network, and run a random
fleet of workers that die and disagree. test/run.stet fails over on real sockets, with a 2 GiB
answer, a million pages, and 200 answers at once.
