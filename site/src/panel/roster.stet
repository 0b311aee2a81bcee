// The band's line-up, with a shadow for each creature that's still to be won.
import ../rules/cast { Rattle }
import ../rules/feel { feel_of }
import ../scene/singers { Portrait }
import ../session
import ./button { Button }

pub view Roster() {
  <ul class="roster" aria-label="The band">
    for rattle in Rattle.all {
      <li>
        if session.stage == :party {
          <Button
            class="plain member"
            aria-label="Give the {rattle.creature.title.lower_ascii()} a solo"
            aria-pressed={session.spotlight == some(rattle)}
            on.press={session.toggle_spotlight(rattle)}
          >
            <Member rattle={rattle}/>
          </Button>
        } else {
          <div class="member"><Member rattle={rattle}/></div>
        }
      </li>
    }
  </ul>
}

view Member(rattle: Rattle) {
  live song = session.game.band.songs.get(Int(rattle))

  <svg viewBox="-62 -102 124 108" aria-hidden="true" class.absent={@song is none}>
    <Portrait creature={rattle.creature} call={0.0}/>
  </svg>
  if @song is some(song) {
    <b>{rattle.creature.title}</b>
    <small><span>"{rattle.creature.job}, "</span>{feel_of(song, rattle.rhythm(song.bus))}</small>
  } else {
    <span class="sr-only">"Still to come"</span>
  }
}
