// One job's own rules, which need no other job and no worker's row.
part of relay

// How long an answer waits for a compatible worker, before any other of its kind may start it over.
const patience = 30s

// A caller's question and its answer so far. Unless it's kept, it ends with the caller's
// connection.
type Job {
  caller: Text,
  question: Question,
  key: AnswerKey?,  // only if it's kept
  rejoins: Int = 0,
  unattended_since: MonotonicTime? = none,  // none while it has a connection
  is_ending_sent: Bool = false,
  answer: Answer = Answer(),
  worker: WorkerId? = none,
  is_begun: Bool = false,  // whether it has ever had a worker
  waiting_since: MonotonicTime,
  has_waited_out: Bool = false,  // whether its patience has run out since a page was last added
  losses: Losses = Losses(),
  dissenters: List<WorkerId> = [],  // the workers that differed, until that's settled
}
  claim if @answer.transcript.ending is none { @is_begun == (@answer.run is not none) }

  // No worker has an answer during its pause.
  claim @losses.paused_until is none or @worker is none

fn Job.visit_tables(edit self, edit visitor: Visitor) { @answer.visit_tables(edit visitor) }

fn Job.is_named_by(self, caller: Str, mark: Bookmark) -> Bool {
  claim result
    == (@key == mark.key
      and @caller == caller
      and @answer.transcript.copy_at(mark.place) is not none)

  @key == mark.key and @caller == caller and @answer.transcript.has_place(mark.place)
}

// Whether it may be forgotten to make room or a place for another.
fn Job.is_spare(self) -> Bool { @is_ending_sent and @unattended_since is not none }

// When a spare job lost its last connection.
fn Job.left_at(self) -> MonotonicTime { @unattended_since else panic("a spare job is unattended") }

// The bytes of its input, its pages and its restart points.
fn Job.byte_count(self) -> Int {
  @question.input.value.size
    + @answer.transcript.byte_count()
    + @answer.points.sum(point => point.state.value.size)
}

fn Job.is_waiting(self) -> Bool {
  @worker is none and @answer.transcript.ending is none and @losses.paused_until is none
}

fn Job.bear_loss(edit self, last_seen: MonotonicTime, now: MonotonicTime) {
  proved require @worker is none
  claim bears_a_loss(old self, self) and is_left_alone(old @answer.transcript, @answer.transcript)
  claim if @losses.paused_until is some(end) { now + 1s <= end <= now + 1.5s }

  match @losses.add(last_seen, now) {
    :try_again => {}
    :try_earlier_point => _ = @answer.distrust_point()
    :give_up => @answer.give_up(:workers_failing)
  }
}

fn Job.offer(edit self, output: Output) -> Verdict {
  proved require @worker is not none
  claim @losses.paused_until is none and @worker == old @worker and @question == old @question

  pages_before = @answer.transcript.page_count()
  verdict = match output {
    :page(number, bytes) => @answer.offer_page(number, bytes)
    :point(after, state) => @answer.offer_point(after, state)
    :end(page_count) => @answer.offer_end(page_count)
  }

  if @answer.transcript.page_count() > pages_before {
    @losses.note_progress(@answer.transcript.page_count())
    @dissenters.clear()
    @has_waited_out = false
  }

  verdict
}

fn Job.is_out_of_patience(self, now: MonotonicTime) -> Bool {
  @has_waited_out or now - @waiting_since >= patience
}

// How well a worker suits a job, best first.
type Fit = compatible | has_differed | other_format

fn Job.fit(self, id: WorkerId, skill: Skill, now: MonotonicTime) -> Fit? {
  if skill.kind != @question.kind { return none }
  if @answer.format is some(format) and format != skill.format {
    return if @is_out_of_patience(now) { :other_format } else { none }
  }

  if @dissenters.has(id) { :has_differed } else { :compatible }
}
