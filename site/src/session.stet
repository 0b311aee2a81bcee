// The game as it's being played. This joins the rules to the speaker and to the passing frames.
import ./keepsake
import ./links
import ./rules/buses { Bus }
import ./rules/cast { Rattle }
import ./rules/game { Band, Game, Outcome, includes }
import ./rules/mix { Mix, mix_at }
import ./rules/playhead { Playhead, Reading }
import ./rules/score { Cue, answer_to }
import ./rules/takes { onset_of }
import ./settings
import ./sound/speaker { Speaker }

// A key press can reach the page after a later frame has, so frames wait this long to count a miss.
const input_grace_ms = 100

pub type Mode = waiting | playing | paused | no_sound

// The onset is its distance from the start of the phrase that it's shown in.
pub data Tap { at: Int, onset: Int, is_hit: Bool }

pub var mode = Mode.waiting
pub var game = Game(links.linked_band else keepsake.own_band(settings.last_bus), 0)

// The time in the song that the player is hearing.
pub var now = 0

pub var recent_taps: List<Tap> = []
pub var spotlight: Rattle? = none

// A band that was saved or linked opens with a solo, though nothing has just been swallowed.
pub var is_warming_up = true

var position = Playhead()
var last_mix: Mix? = none

pub live bus = @game.bus()
pub live stage = @game.stage(@now)
pub live levels = mix_at(@game, @now, is_counting_in: @is_counting_in)
pub live is_counting_in = @position.count_in.lasts_past(@now)

pub live offers_buses = links.linked_band is none
  and (@mode is :waiting | :paused or (@mode == :playing and @stage == :party))

// Returns false if there's no sound to be had.
pub fn wake_speaker() -> Bool {
  if not Speaker.wake() { @mode = :no_sound }
  @mode != :no_sound
}

pub fn play() {
  if not wake_speaker() { return }
  reading = Speaker.read_clock()
  @position.resume(edit @game, reading)
  @now = follow_song(reading, F64(reading.stamp))

  // A page that froze before its next frame would leave these no time to move for the count-in.
  set_faders(reading)
  @recent_taps = []
  @mode = :playing
}

pub fn pause() {
  if @mode == :playing { @mode = :paused }
}

pub fn start_over() {
  keepsake.erase_band(@game.band)
  begin_with(keepsake.own_band(@bus))
}

pub fn won_on(which: Bus) -> Int {
  if which == @bus { @game.band.songs.size } else { keepsake.own_band(which).songs.size }
}

pub fn choose(chosen: Bus) {
  if @offers_buses and chosen != @bus { board(chosen) }
}

// Leaves a friend's band for the player's own bus of that kind.
pub fn go_home() { board(@bus) }

fn board(chosen: Bus) {
  if links.has_link { links.forget_link() }
  settings.save(:bus(chosen))
  keepsake.read_again()
  begin_with(keepsake.own_band(chosen))
}

fn begin_with(band: Band) {
  @game = Game(band, 0)
  @now = 0
  @position = Playhead()
  @spotlight = none
  @is_warming_up = true
  @mode = :waiting
}

pub fn tap(page_time: F64) {
  // A tap is never judged twice, and every swallow goes on to be saved.
  claim Game.tap.calls.size <= 1
  claim after Game.tap() returned :swallowed { keepsake.save called }

  if @mode != :playing or not wake_speaker() { return }
  reading = Speaker.read_clock()
  at = follow_song(reading, page_time)
  outcome = @position.judge(edit @game, at)
  (effect, pitch) = answer_to(outcome, @game)
  Speaker.play(Cue { voice: :effect(effect), at: reading.written, pitch })

  // This has to come before `conduct` moves the playhead on, or a note could be cued twice.
  if outcome == :swallowed {
    for cue in @position.entrance_cues(@game, reading) { Speaker.play(cue) }
  }

  conduct(reading)
  if outcome != :unjudged { remember(at, outcome) }
  if outcome == :swallowed {
    @is_warming_up = false
    keepsake.save(@game.band)
  }
}

pub fn toggle_spotlight(rattle: Rattle) {
  @spotlight = if @spotlight == some(rattle) { none } else { rattle }
}

fn remember(at: Int, outcome: Outcome) {
  // A hit is shown by its own note, which is the one before the note that it has left due.
  note = match @game.tendril {
    some(tendril) if outcome is :wound | :tightened | :held =>
      tendril.rhythm.previous_note(tendril.due)
    else => 0
  }

  onset = onset_of(@bus, at, note.floor_mod(@bus.phrase_ms))
  @recent_taps.retain(earlier => at - earlier.at < @bus.phrase_ms)
  @recent_taps.push(Tap { at, onset, is_hit: outcome != :missed })
}

fn follow_song(reading: Reading, page_time: F64) -> Int {
  @position.follow(edit @game, reading, page_time.round().to_int_clamped(), settings.lag_ms)
}

// Tells the speaker what's coming up.
fn conduct(reading: Reading) {
  set_faders(reading)
  for cue in @position.next_cues(@game, reading) { Speaker.play(cue) }
}

fn set_faders(reading: Reading) {
  coming = @position.coming_mix(@game, reading, @spotlight, settings.is_band_loud)
  if @last_mix != some(coming) {
    Speaker.set_mix(coming)
    @last_mix = coming
  }
}

task keep_time {
  run while @mode == :playing

  loop {
    frame_time = await Window.next_frame()
    reading = Speaker.read_clock()
    @now = follow_song(reading, frame_time)
    @game.pass_time(@now - input_grace_ms)
    conduct(reading)
  }
}

task blow {
  run while @mode == :playing

  loop {
    Speaker.gust()
    await sleep(1s)
  }
}

// A browser won't make a sound until it's asked, so at first the bus only mimes. It goes
// round two phrases, since a sway takes two beats, and a phrase may have an odd number.
task mime {
  run while @mode == :waiting

  loop {
    @now = (await Window.next_frame()).to_int_clamped() % (2 * @bus.phrase_ms)
  }
}

// Every tab shares a bus's band, so a game that's behind it couldn't save what it won.
task follow_saved_band {
  restart on keepsake.own_band(@bus)

  if links.linked_band is none and not includes(@game.band, keepsake.own_band(@bus)) {
    begin_with(keepsake.own_band(@bus))
  }
}

// A hidden tab gets no frames, so the song couldn't go on. It may not hear of other tabs' saves
// either.
task watch_visibility {
  loop {
    await Window.wait_for(["visibilitychange"])
    if Window.is_visible() { keepsake.read_again() } else { pause() }
  }
}
