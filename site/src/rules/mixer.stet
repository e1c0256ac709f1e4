// Decides which voices ring and which fade, and adds them up into samples.
import ./voice { Voice, fade_seconds }

// This many voices can ring together.
pub const most_ringing = 40

const knee = 0.7

pub data Channel { voice: Voice, is_fading: Bool = false }

pub type Mixer {
  pub readonly channels: List<Channel> = [],
  // Every collision that has been given a voice has a lower number than this.
  pub readonly next_number: Int = 0,
  scratch: List<F64> = [],
}
  claim @channels.count(channel => not channel.is_fading) <= 40
  // Only a fade turns a voice down.
  claim every channel in @channels { channel.is_fading or channel.voice.volume == 1.0 }
  // No collision has two voices, and none that has had one can be given another.
  claim every later in 0..@channels.size {
    every earlier in 0..later {
      @channels[earlier].voice.number < @channels[later].voice.number
    }
  }
  claim every channel in @channels { channel.voice.number < @next_number }

pub fn Mixer.new() -> Mixer { Mixer {} }

pub fn Mixer.ringing_count(self) -> Int { @channels.count(channel => not channel.is_fading) }

// Starts a voice, and returns true, unless its collision has been sounded already. If that makes
// too many, the quietest begins to fade. That may be the new one, which is still heard as it fades.
pub fn Mixer.start(edit self, take voice: Voice) -> Bool {
  proved require voice.volume == 1.0
  spec before = old @channels + [Channel { voice: old voice }]
  claim result == (old voice.number >= old @next_number)
  claim if result { @next_number == old voice.number + 1 } else { identical(self, old self) }

  // The new voice joins the others. None is cut off, changed or brought back from a fade.
  claim if result { @channels.size == before.size }
  claim every i, channel in @channels {
    identical(channel.voice, before[i].voice) and (channel.is_fading or not before[i].is_fading)
  }

  // No more are faded than have to be, and none is faded while a quieter one rings on.
  claim if result { @ringing_count() == min(old @ringing_count() + 1, 40) }

  claim every i, faded in @channels {
    if faded.is_fading and not before[i].is_fading {
      every other in @channels {
        other.is_fading or faded.voice.loudness <= other.voice.loudness
      }
    }
  }

  if voice.number < @next_number { return false }
  is_full = @ringing_count() == most_ringing
  @next_number = voice.number + 1
  @channels.push(Channel { voice })
  if is_full { @channels[quietest_ringing(@channels)].is_fading = true }
  true
}

fn quietest_ringing(channels: [Channel]) -> Int {
  proved require channels.size > 0 and not channels[channels.size - 1].is_fading
  claim 0 <= result < channels.size and not channels[result].is_fading
  claim every other in channels {
    other.is_fading or channels[result].voice.loudness <= other.voice.loudness
  }

  var quietest = channels.size - 1
  for i, channel in channels {
    if not channel.is_fading and channel.voice.loudness < channels[quietest].voice.loudness {
      quietest = i
    }
  }

  quietest
}

// Writes the next samples, with left and right interleaved, and lets go of the voices that are
// over.
pub fn Mixer.play(edit self, edit stereo: [F32], sample_rate: F64) {
  claim @next_number == old @next_number and @channels.size <= old @channels.size

  // Playing starts no voice and no fade, and changes no voice's tones.
  claim every channel in @channels {
    any earlier in old @channels {
      earlier.voice.number == channel.voice.number
        and earlier.is_fading == channel.is_fading
        and identical(earlier.voice.tuning(), channel.voice.tuning())
    }
  }

  // Every voice is played once, and a fading one falls at the rate that takes it 40 ms.
  claim Voice.play.calls.size == old @channels.size
  claim before Voice.play(voice, _, _, fade) {
    turn = Voice.play.calls.size
    turn < old @channels.size
      and identical(voice, (old @channels)[turn].voice)
      and identical(
        fade,
        if (old @channels)[turn].is_fading { 1.0 / (0.04 * sample_rate) } else { 0.0 },
      )
  }

  // None is cut off. One goes only when it has had its turn, and has died to -80 dB or faded out.
  claim every Voice.play(voice, _, _, _) returned _ {
    (voice.delay == 0 and (voice.ceiling() < 1e-4 or voice.volume <= 0.0))
      or any kept in @channels { identical(kept.voice, voice) }
  }

  // The audio thread asks for the same size each time, so this is seldom made again.
  if @scratch.size != stereo.size / 2 { @scratch = List.filled(stereo.size / 2, 0.0) }
  stereo.fill(0.0)
  for edit channel in @channels {
    fade = if channel.is_fading { 1.0 / (fade_seconds * sample_rate) } else { 0.0 }
    channel.voice.play(edit stereo, edit @scratch, fade)
  }

  @channels.retain(channel => not channel.voice.is_over())
  for edit sample in stereo { sample = F32(limited(F64(sample))) }
}

// Leaves most samples alone, since bending one adds tones. The loudest are bent so as not to clip.
fn limited(sample: F64) -> F64 {
  over = sample.abs() - knee
  if over <= 0.0 { return sample }
  (knee + (1.0 - knee) * over / (over + 1.0 - knee)).copysign(sample)
}

expect limited(-0.5) == -0.5 and limited(0.9).is_near(0.82, 1e-9) and -1.0 < limited(-50.0) < -0.99
