// The dogs, their cabins and the siren. Each is drawn around its own origin.
import ./huskies { Husky, Note }

pub type Pose = waiting | howling | resting

// A dog's scarf, door and sound all have the color of its favorite note. The siren has none.
pub table color_of(note: Note?) -> Literal {
  some(:c) => "#12a594"
  some(:d) => "#8e5cf0"
  some(:f) => "#ec4f8c"
  some(:g) => "#e39a0b"
  some(:a) => "#2b8cf0"
  none     => "#e5484d"
}

table coat_of(husky: Husky) -> Literal {
  :bruno or :otto              => "#6b4636"
  :tundra or :nova or :pip     => "#33364a"
  :maple or :freya or :cricket => "#b9683a"
  :aspen or :hazel             => "#b8925f"
  :ghost or :yuki              => "#97a0bd"
  else                         => "#666f89"
}

// The window is lit once the dog has joined in.
pub view Cabin(husky: Husky, is_lit: Bool) {
  <g class.lit={is_lit}>
    <ellipse
      cx="4"
      cy="1"
      rx="31"
      ry="7"
      fill={if is_lit { "#ffcf70" } else { "#5a68a8" }}
      opacity={if is_lit { 0.6 } else { 0.22 }}
    />
    <path fill="#575069" d="M-14 -40h6v14h-6Z"/>
    <path fill="#fff" d="M-15 -42h8v3h-8Z"/>
    <path fill="#93593f" d="M-18 0V-20L0 -35 18 -20V0Z"/>
    <path stroke="#6e3f30" d="M-18 -5h36M-18 -10h36M-18 -15h36M-18 -20h36M-12 -25h24"/>
    <path fill={color_of(husky.note)} d="M0 0V-11a6 6 0 0 1 12 0V0Z"/>
    <rect
      x="-14"
      y="-17"
      width="10"
      height="10"
      rx="1"
      stroke="#4f2d25"
      fill={if is_lit { "#ffe08a" } else { "#343a63" }}
    />
    <path stroke="#4f2d25" d="M-9 -17v10M-14 -12h10"/>
    <g fill="none" stroke-linecap="round" stroke-linejoin="round">
      <path stroke={color_of(husky.note)} stroke-width="5" d="M-22 -17 0 -35 22 -17"/>
      <path stroke="#fff" stroke-width="5" d="M-22 -20 0 -38 22 -20"/>
    </g>
  </g>
}

pub view Dog(husky: Husky, pose: Pose) {
  live size = if husky.voice == :yip { 0.72 } else if husky.voice == :deep { 1.0 } else { 0.88 }

  <g class="dog {pose.name}" transform="scale({@size})" fill={coat_of(husky)}>
    if pose == :resting {
      <ellipse cx="-2" cy="-8" rx="17" ry="9.5"/>
      <path fill="#fff" d="M-19 -7Q-16 3 0 0Q-10 -2 -19 -7Z"/>
      <g transform="translate(6 -10) rotate(12) scale(0.88)">
        <Face husky={husky} is_asleep={true}/>
      </g>
    } else {
      <path class="tail" d="M7 -2Q22 -3 19 -19Q12 -17 12 -11Q10 -8 6 -8Z"/>
      <path d="M-11 0Q-13 -9 -8 -13L-6 -22H6L8 -13Q13 -9 11 0Z"/>
      <path fill="#fff" d="M-7 1Q-8 -2 -5 -3Q-7 -13 -3 -21H3Q7 -13 5 -3Q8 -2 7 1H1L0 -7 -1 1Z"/>
      <path fill={color_of(husky.note)} d="M-8 -21H8L7 -16 0 -10 -7 -16Z"/>
      if pose == :howling {
        <RaisedHead/>
      } else {
        <g transform="translate(0 -28)"><Face husky={husky}/></g>
      }
    }
  </g>
}

view RaisedHead() {
  <g transform="translate(0 -28)">
    <g class="raised">
      <path d="M-8 -3 -14 -15 -1 -8ZM-3 -7 -6 -18 4 -7Z"/>
      <circle r="9.5"/>
      <path d="M3 -8 19 -4 18 0 4 2Z"/>
      <path fill="#8c3050" d="M7 0 17 0 15 5 6 6Z"/>
      <path fill="#fff" d="M-7 6Q-4 -3 5 -2L19 -2.5 18 0.5 8 2 16 4.5Q14 8 5 8.5Q-2 11 -7 6Z"/>
      <circle cx="19" cy="-3" r="2.2" fill="#1b1c2b"/>
      <path
        fill="none"
        stroke="#fff"
        stroke-width="1.2"
        stroke-linecap="round"
        d="M1 -5q2 1.5 4 0"
      />
    </g>
  </g>
}

pub view Face(husky: Husky, is_asleep: Bool = false) {
  <g fill={coat_of(husky)}>
    <path d="M-12 -2 -10.5 -18 -1 -9ZM12 -2 10.5 -18 1 -9Z"/>
    <path fill="#f3c4cb" d="M-9.5 -7 -9 -14 -5 -10ZM9.5 -7 9 -14 5 -10Z"/>
    <path d="M-12 0Q-12 -11 0 -11T12 0L14.5 4Q8 12.5 0 12.5T-14.5 4Z"/>
    <path
      fill="#fff"
      d="M0 1Q-1.5 -7 -5.5 -6.5Q-10 -5 -10.5 2L-12.5 4.5Q-7 12 0 12T12.5 4.5L10.5 2Q10 -5 5.5 -6.5Q1.5 -7 0 1Z"
    />
    if is_asleep {
      <path
        fill="none"
        stroke="#1b1c2b"
        stroke-linecap="round"
        d="M-7.5 -0.5q2.2 2 4.4 0M3.1 -0.5q2.2 2 4.4 0"
      />
    } else {
      for x in [-5, 5] {
        <circle cx={x} cy="-0.5" r="2.2" fill="#4aa8e8"/>
        <circle cx={x} cy="-0.5" r="1.2" fill="#1b1c2b"/>
      }
    }
    <ellipse cy="4.8" rx="2.5" ry="1.8" fill="#1b1c2b"/>
    <path
      fill="none"
      stroke="#1b1c2b"
      stroke-width="0.8"
      stroke-linecap="round"
      d="M-3 8q3 1.5 3 -2q0 3.5 3 2"
    />
  </g>
}

pub view Siren(is_sounding: Bool) {
  <g class="siren" class.sounding={is_sounding}>
    <ellipse cy="15" rx="19" ry="5" fill="#5a68a8" opacity="0.22"/>
    <path
      fill="none"
      stroke="#5b4450"
      stroke-width="2.5"
      stroke-linecap="round"
      d="M-12 15 -4 -26M12 15 4 -26M-10 6 7 -9 -5 -22M10 6 -7 -9 5 -22"
    />
    <g class="horns">
      // A press between the horns and the cap is on the head too.
      <rect x="-22.5" y="-43" width="45" height="22.5" fill="transparent"/>
      <path fill="#e5484d" d="M-21 -41 -5 -35H5L21 -41V-22L5 -28H-5L-21 -22Z"/>
      <path stroke="#9c2430" stroke-width="3" stroke-linecap="round" d="M-21 -41v19M21 -41v19"/>
      <rect x="-6" y="-39" width="12" height="15" rx="3" fill="#b92f3a"/>
      <path fill="#fff" d="M-8 -38Q0 -48 8 -38Z"/>
    </g>
  </g>
}

pub view Portrait(husky: Husky) {
  <svg viewBox="-22 -24 44 44" aria-hidden="true">
    <circle cy="-2" r="20.5" fill="#dfe4f7" stroke={color_of(husky.note)} stroke-width="3"/>
    <Face husky={husky}/>
  </svg>
}
