// The people and the Chair. Each is drawn standing on the origin, and is about 60 units tall.
import /site/src/patter { Mood }
import /site/src/rules/position { Usher }

pub view SpeakerFigure(mood: Mood) {
  <g class="speaker-figure {mood.name}">
    <path class="leg left" d="M-5 -12 V-2 h-5"/>
    <path class="leg right" d="M5 -12 V-2 h5"/>
    <path class="arm left" d="M-11 -30 l-8 11"/>
    <path class="arm right" d="M11 -30 l8 11"/>
    <path class="robe" d="M-10 -36 H10 Q17 -22 18 -8 Q0 -4 -18 -8 Q-17 -22 -10 -36Z"/>
    <path
      class="braid"
      d="M-5 -32 L-7 -7 M5 -32 L7 -7 M-16 -13 h8 M16 -13 h-8 M-14 -19 h7 M14 -19 h-7"
    />
    <path class="linen" d="M-3 -36 h6 l2 11 l-5 -2 l-5 2Z"/>
    <g class="wig">
      <path d="M-15 -46 a15 16 0 0 1 30 0Z"/>
      for y in [-29, -35, -41, -47] {
        <ellipse cx="-13" cy={y} rx="5" ry="3.8"/>
        <ellipse cx="13" cy={y} rx="5" ry="3.8"/>
      }
    </g>
    <ellipse class="skin" cx="0" cy="-45" rx="10" ry="10.5"/>
    <circle class="cheek" cx="-6" cy="-42" r="2.3"/>
    <circle class="cheek" cx="6" cy="-42" r="2.3"/>
    <Expression mood={mood}/>
  </g>
}

view Expression(mood: Mood) {
  match mood {
    :smug => {
      <path class="line" d="M-6.5 -47 q2.5 -3 5 0 M1.5 -47 q2.5 -3 5 0 M-3.5 -40.5 q4 3.5 8 -1"/>
    }
    :wary => {
      <Eyes size={2.7} glance={1.0}/>
      <path class="line" d="M-3 -39.5 h6 M-7 -51 h5 M2 -51.5 l5 -1.2"/>
    }
    :frantic => {
      <Eyes size={3.3} glance={0.0}/>
      <ellipse class="pupil" cx="0" cy="-39" rx="2.4" ry="2.9"/>
      <path class="sweat" d="M20 -60 q5 7 0 8.5 q-5 -1.5 0 -8.5Z"/>
    }
    :resigned => {
      <path class="line" d="M-6.5 -47.5 q2.5 2.5 5 0 M1.5 -47.5 q2.5 2.5 5 0 M-3 -39 q3 -2 6 0"/>
    }
  }
}

view Eyes(size: F64, glance: F64) {
  for side in [-1, 1] {
    <circle fill="white" cx={side * 4} cy="-47" r={size}/>
    <circle class="pupil" cx={F64(side * 4) + glance} cy="-47" r="1.4"/>
  }
}

// Pike is tall and carries a pike. Mace is stout and carries a mace.
pub view UsherFigure(usher: Usher) {
  <g class="usher-figure {usher.name}">
    <path class="leg left" d="M-4 -14 V-2 h-5"/>
    <path class="leg right" d="M4 -14 V-2 h5"/>
    match usher {
      :pike => <Pike/>
      :mace => <Mace/>
    }
  </g>
}

view Pike() {
  <path class="staff" d="M17 -1 V-56"/>
  <path class="gold" d="M17 -69 l4.5 10 l-4.5 4 l-4.5 -4Z"/>
  <path class="sleeve" d="M7 -33 l10 6 M-7 -33 l-6 13"/>
  <path class="coat" d="M-8 -38 H8 L11 -10 L0 -15 L-11 -10Z"/>
  <path class="buttons" d="M0 -32 V-18"/>
  <circle class="skin" cx="17" cy="-27" r="3"/>
  <ellipse class="skin" cx="0" cy="-45" rx="8" ry="9"/>
  <path class="coat" d="M-7 -52 l-1 -12 h16 l-1 12 h5 v3 h-24 v-3Z"/>
  <path class="braid" d="M-7 -54 h14"/>
  <circle class="pupil" cx="-3" cy="-45.5" r="1.2"/>
  <circle class="pupil" cx="3" cy="-45.5" r="1.2"/>
  <path
    class="pupil"
    d="M0 -42.5 q4 -1.5 7.5 2 q-4 1.5 -7.5 -0.5 q-3.5 2 -7.5 0.5 q3.5 -3.5 7.5 -2Z"
  />
}

view Mace() {
  <path class="staff" d="M-15 -12 L-21 -42"/>
  <g transform="translate(-21 -42) rotate(-11)">
    <circle class="gold" cy="-15" r="2"/>
    <path class="gold" d="M-5 -7 Q-7 -13 0 -13 Q7 -13 5 -7Z"/>
    <path class="gold" d="M-6 -7 H6 Q6 1 0 2 Q-6 1 -6 -7Z"/>
  </g>
  <path class="sleeve" d="M-9 -28 l-8 6 M9 -28 l8 9"/>
  <path class="coat" d="M-8 -34 H8 Q18 -22 13 -8 L0 -11 L-13 -8 Q-18 -22 -8 -34Z"/>
  <path class="buttons" d="M0 -28 V-14"/>
  <circle class="skin dark-skin" cx="-17" cy="-22" r="3"/>
  <circle class="skin dark-skin" cx="0" cy="-40" r="9"/>
  <path class="coat" d="M-15 -44 Q-9 -48 -7 -54 Q0 -58 7 -54 Q9 -48 15 -44 Q0 -48 -15 -44Z"/>
  <circle class="gold" cx="0" cy="-51" r="2"/>
  <circle class="pupil" cx="-3.2" cy="-41" r="1.2"/>
  <circle class="pupil" cx="3.2" cy="-41" r="1.2"/>
  <path class="line" d="M-3 -36.5 q3 2.5 6 0"/>
}

// The window behind the Chair and the carpet before it, which only show in the close-up.
pub view Chamber() {
  <path class="panelling" d="M-92 6 V-58 Q-92 -92 0 -112 Q92 -92 92 -58 V6Z"/>
  <path class="mullions" d="M-62 6 V-91 M-31 6 V-103 M31 6 V-103 M62 6 V-91 M-92 -30 H92"/>
  <path class="runner" d="M-98 4 H98 L108 28 H-108Z"/>
  <text class="motto" y="22">"ORDER! ORDER!"</text>
}

pub view Chair() {
  <g class="chair">
    <path class="wood" d="M-38 8 v-7 h6 v-6 h64 v6 h6 v7Z"/>
    <path class="wood" d="M-22 -5 V-72 L0 -88 L22 -72 V-5Z"/>
    <path class="leather" d="M-16 -22 V-60 Q-16 -70 0 -78 Q16 -70 16 -60 V-22Z"/>
    <path class="buttons" d="M-7 -58 V-32 M7 -58 V-32 M0 -67 V-40"/>
    <path class="wood" d="M-28 -5 V-36 h8 V-5Z M28 -5 V-36 h-8 V-5Z"/>
    <rect class="leather" x="-21" y="-25" width="42" height="10" rx="4"/>
    for x in [-22, 22] { <circle class="gold" cx={x} cy="-75" r="3.5"/> }
    <circle class="gold" cx="0" cy="-90" r="4"/>
  </g>
}

// An arrow for an exit that's open, and an eye for one that's watched. This one is centered on
// the origin.
pub view ExitSign(is_open: Bool) {
  <g class="exit-sign" class.is-open={is_open}>
    <circle class="disc" r="10"/>
    if is_open {
      <path class="arrow" d="M-5 0 H5 M1 -4 L5 0 L1 4"/>
    } else {
      <path fill="white" d="M-7.5 0 Q0 -9 7.5 0 Q0 9 -7.5 0Z"/>
      <circle class="pupil" r="2.7"/>
    }
  </g>
}
