// What a person has yet to be sent, and the rules for one who reads slowly (NOTES.md, rules 9 and
// 13). talk.stet does the sending, and keeps to the times that are given here.
//
// What's queued: every reply and all the news of a night, in order.
//
// What's spared: bulletins, which tell what someone else did at the entrance. Others can make them
// faster than anyone reads. Each lists who's there, so a person who is far behind needs only the
// latest.
//
// When someone is put out: once more than `max_backlog` is waiting, or a write has stalled for
// `max_stall`. A turn never waits for its player to read, so night.stet may drop a slow reader too.
import ./narration

pub const max_backlog = 64 << 10  // Unread bulletins don't count toward this.
const max_unread_bulletins = 64 << 10

// The server can't see how far a person has read, so she's taken to read bulletins at this pace.
const bytes_read_per_second = 10 << 10
pub const catch_up_interval = 100ms
const bytes_read_per_interval = bytes_read_per_second * catch_up_interval.ms() / 1000

pub const max_stall = 1m

// A person who has quit or fallen too far behind keeps her place until her last message is written.
// If that write is stuck, her rivals wait only this long for it.
pub const stuck_leaver_time = 1s

// A line that reaches a closed socket resets the connection, and what its sender has yet to read is
// lost. So a client gets this long to read its last message, after any sign of progress.
pub const reading_time = 1m

pub type Outbox {
  text: Text = "",
  pub readonly has_ended: Bool = false,  // whether the last message has been added
  unread_bulletins: Size = 0,            // in bytes, as far as the server can tell
  held_bulletin: Text = "",              // the latest, if she was too far behind to be told it
}

// Text to send. If `is_last` is set, the connection ends after it.
pub data Output { text: Text, is_last: Bool }

pub fn Outbox.new() -> Outbox { Outbox {} }

pub fn Outbox.add(edit self, text: Str) {
  if @text.size + @held_bulletin.size + text.size > max_backlog + @unread_bulletins {
    @end_with_whole(narration.too_far_behind)
  } else {
    @append(text)
  }
}

pub fn Outbox.add_bulletin(edit self, bulletin: Str) {
  if @unread_bulletins + bulletin.size > max_unread_bulletins {
    @held_bulletin = bulletin
  } else {
    @unread_bulletins += bulletin.size
    @add(bulletin)
  }
}

pub fn Outbox.end_with(edit self, text: Str) {
  @add(text)
  @has_ended = true
}

// This text is queued however much is waiting. The end of a night with wild birds needs that: their
// moves can make a dawn long, which doesn't mean that its reader is behind.
pub fn Outbox.end_with_whole(edit self, text: Str) {
  @append(text)
  @has_ended = true
}

// Call this once in each `catch_up_interval`, if all that was taken has reached the person.
pub fn Outbox.catch_up(edit self) {
  if @has_output() { return }
  @unread_bulletins = max(@unread_bulletins - bytes_read_per_interval, 0)
  @release_held_bulletin()
}

pub fn Outbox.has_output(self) -> Bool { @has_ended or not @text.is_empty() }

pub fn Outbox.take_output(edit self) -> Output {
  Output { text: replace(edit @text, ""), is_last: @has_ended }
}

fn Outbox.append(edit self, text: Str) {
  if @has_ended { return }
  @release_held_bulletin()
  @text.add(text)
}

fn Outbox.release_held_bulletin(edit self) { @text.add(replace(edit @held_bulletin, "")) }
