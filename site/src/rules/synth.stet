// What runs on the audio thread: it's told of collisions, and asked for samples.
import ./collision { Collision, Entry }
import ./design { hook_count }
import ./mixer { Mixer }
import ./voice { Voice }

// The collisions in one batch are spread over no more than this many seconds.
const longest_delay = 0.05

pub type Synth { pub readonly mixer: Mixer, sample_rate: F64 }

pub fn Synth.new(sample_rate: F64) -> Synth { Synth { mixer: Mixer(), sample_rate } }

// Sounds each collision, and returns how many it sounded. They come a frame's worth at a time, so
// each is delayed to keep its place in the frame. Otherwise they'd buzz at the screen's rate.
pub fn Synth.hear(edit self, entries: [Entry]) -> Int {
  // Entries that are new and in order, as a Record hands them over, are all sounded.
  spec are_new = every i, entry in entries {
    entry.number >= if i == 0 { old @mixer.next_number } else { entries[i - 1].number + 1 }
  }

  claim if are_new { result == entries.size }
  claim @mixer.channels.size == old @mixer.channels.size + result

  // A number that has been passed is never sounded again, even after its voice has gone.
  claim @mixer.next_number >= old @mixer.next_number
  claim every at in old @mixer.channels.size..@mixer.channels.size {
    @mixer.channels[at].voice.number >= old @mixer.next_number
  }

  // Each voice that's started is for one of these collisions, and has that one's tones.
  claim every at in old @mixer.channels.size..@mixer.channels.size {
    any entry in entries { is_sound_of(@mixer.channels[at].voice, entry, @sample_rate) }
  }

  // New entries get their voices one for one, and the voices that were there are left as they were.
  claim if are_new {
    every i, entry in entries {
      is_sound_of(@mixer.channels[old @mixer.channels.size + i].voice, entry, @sample_rate)
    }
  }

  claim every at, channel in old @mixer.channels {
    identical(@mixer.channels[at].voice, channel.voice)
  }

  claim identical(@sample_rate, old @sample_rate)

  var sounded = 0
  for done, Entry { number, collision } in entries {
    invariant if are_new {
      sounded == done
        and @mixer.next_number
          == if done == 0 { old @mixer.next_number } else { entries[done - 1].number + 1 }
    }

    seconds = (collision.time - entries[0].collision.time).clamp(0.0, longest_delay)
    delay = (seconds * @sample_rate).round().to_int_clamped(0)
    if @mixer.start(Voice(number, collision, delay, across(collision), @sample_rate)) {
      sounded += 1
    }
  }

  sounded
}

spec fn is_sound_of(voice: Voice, entry: Entry, sample_rate: F64) -> Bool {
  voice.number == entry.number and voice.has_tones_of(entry.collision, sample_rate)
}

fn across(collision: Collision) -> F64 {
  F64(collision.first.hook + collision.second.hook) / F64(2 * (hook_count - 1))
}

pub fn Synth.fill(edit self, edit stereo: [F32]) {
  // The mixer plays once, and nothing else is done to it or to its samples.
  claim Mixer.play.calls.size == 1
  claim before Mixer.play(mixer, _, rate) {
    identical((mixer, rate), (old @mixer, old @sample_rate))
  }

  claim every Mixer.play(mixer, samples, rate) returned _ {
    identical((mixer, rate), (@mixer, @sample_rate)) and identical(samples, stereo)
  }

  @mixer.play(edit stereo, @sample_rate)
}
