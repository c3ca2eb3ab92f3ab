// The carolers and their lantern. Each is drawn with the ground at the origin.
import ./singers { Caroler }

pub type Voice = silent | harmony | melody

type Hat = top_hat | bobble | cap | bonnet

data Look { hat: Hat, size: F64, skin: Literal, has_beard: Bool = false }

table look_of(who: Caroler) -> Look {
  :bram => Look { hat: :top_hat, size: 1.12, skin: "#e9b895", has_beard: true }
  :otto => Look { hat: :cap, size: 1.06, skin: "#a9704b" }
  :hugh => Look { hat: :top_hat, size: 1.02, skin: "#f3cdb0" }
  :tom  => Look { hat: :bobble, size: 1.04, skin: "#d49c72" }
  :maud => Look { hat: :bonnet, size: 1.0, skin: "#8d5a3b" }
  :edie => Look { hat: :cap, size: 0.96, skin: "#f3cdb0" }
  :nell => Look { hat: :bonnet, size: 0.94, skin: "#e9b895" }
  :pip  => Look { hat: :bobble, size: 0.8, skin: "#c58a5f" }
}

pub view Figure(who: Caroler, voice: Voice = :silent, is_stepping: Bool = false) {
  live look = look_of(who)

  <g
    class="figure {voice.name}"
    class.stepping={is_stepping}
    style.color={who.color}
    transform="scale({@look.size})"
  >
    <path class="leg" d="M -6 -16 V -2 h 4"/>
    <path class="leg other" d="M 6 -16 V -2 h 4"/>
    <g class="body">
      <path fill="currentColor" d="M -11 -60 Q -18 -40 -20 -13 Q 0 -7 20 -13 Q 18 -40 11 -60 Z"/>
      <path class="shade" d="M -11 -60 Q -18 -40 -20 -13 Q -14 -11 -8 -10.4 Q -9 -40 -4 -60 Z"/>
      <path class="buttons" d="M 4 -44 v 0 M 4.5 -34 v 0 M 5 -24 v 0"/>
      if @look.hat == :bonnet { <circle fill="currentColor" cx="-1" cy="-74" r="17"/> }
      <circle fill={@look.skin} cx="1" cy="-71" r="12.5"/>
      <path class="scarf" d="M -10 -58 Q 1 -53 11 -58 M -7 -57 q -5 7 -4 16"/>
      if @look.has_beard {
        <path class="wool" d="M -11 -70 Q -9 -51 3 -51 Q 13 -53 13.5 -70 Q 3 -64 -11 -70 Z"/>
      }
      <path class="eyes" d="M -5 -73 q 2 2 4 0 M 5 -73 q 2 2 4 0"/>
      <path class="cheeks" d="M -6 -68 v 0 M 10 -68 v 0"/>
      <ellipse class="mouth" cx="2.5" cy="-64.5" rx="2.6" ry="3.6"/>
      <Headwear hat={@look.hat}/>
      <circle class="puff" cx="16" cy="-68" r="5"/>
      <path class="tune" d="M 4 -130 l 9 3 v 5 l -7 -2 v 11 a 5 4 0 1 1 -2 -3.3 Z"/>
    </g>
  </g>
}

view Headwear(hat: Hat) {
  match hat {
    :top_hat => {
      <path class="felt" d="M -15 -78 h 32 v -3 h -6 l 1 -19 h -22 l 1 19 h -6 Z"/>
      <path fill="currentColor" d="M -9.3 -86 h 20.6 v 4 h -20.6 Z"/>
    }
    :bobble => {
      <path fill="currentColor" d="M -12 -78 Q -10 -95 1 -95 Q 12 -95 14 -78 Z"/>
      <rect class="wool" x="-13" y="-82" width="28" height="6" rx="3"/>
      <circle class="wool" cx="1" cy="-97" r="4.5"/>
    }
    :cap => <path
      fill="currentColor"
      d="M -13 -76 Q -15 -90 1 -89 Q 13 -89 14 -81 l 7 3 Q 4 -80 -13 -76 Z"
    />
    :bonnet => <path class="trim" d="M -11 -64 A 14 14 0 1 1 13.5 -66"/>
  }
}

// It hangs from the origin.
pub view Lantern() {
  <circle r="26" cy="18" fill="url(#glow)"/>
  <g class="swing">
    <path class="wire" d="M -5 8 Q 0 -7 5 8"/>
    <path class="glass" d="M -7 10 h 14 l -1.5 17 h -11 Z"/>
    <path class="flame" d="M 0 13 q 5 7 0 11 q -5 -4 0 -11 Z"/>
    <path class="felt" d="M -9 11 l 5 -5 h 8 l 5 5 Z M -7 26 h 14 v 3 h -14 Z"/>
  </g>
}
