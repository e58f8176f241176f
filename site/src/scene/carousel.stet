// The whole picture, drawn from back to front.
import ../rules/board { Board }
import ../rules/seating { Horse, Rider }
import ../words { names }
import ./effects { Effects }
import ./fairground { Fairground }
import ./figures { PaintedHorse, SeatedRider }
import ./layout { Spot, spot_of }
import ./motion { Act, eased }
import ./pavilion { Canopy, Column, Deck }

const horses: List<Horse> = [0, 1, 2, 3]

pub view Carousel(board: Board, spin: F64, act: Act?) {
  live far_to_near = horses.sorted_by(horse => spot_of(horse, spin).y.to_int_clamped(0, 999))

  <svg
    class="carousel"
    viewBox="170 0 650 440"
    role="img"
    aria-label="The carousel. From the first horse: {names(board.seating.riders)}"
  >
    <Fairground/>
    <Deck spin={spin}/>
    for horse in @far_to_near[..2] {
      <Mount board={board} horse={horse} spin={spin} act={act}/>
    }
    <Column spin={spin}/>
    for horse in @far_to_near[2..] {
      <Mount board={board} horse={horse} spin={spin} act={act}/>
    }
    <Canopy spin={spin}/>
    <Dispenser is_out={(act?.event.phase else board.phase()) == :passing}/>
    if act is some(shown) {
      speaker = rider_spot(board.seating.horse_of(shown.event.rider), spin, act)
      <Effects act={shown} speaker={speaker}/>
    }
  </svg>
}

// A horse's rider is in its saddle, unless they're still leaping there from a swap.
fn rider_spot(horse: Horse, spin: F64, act: Act?) -> Spot {
  saddle = spot_of(horse, spin)
  shown = act else return saddle
  progress = eased(1.5 * shown.progress)
  match shown.event.deed {
    :swapped(_, from, to) if horse == to => spot_of(from, spin).leap_to(saddle, progress, 70.0)
    :swapped(_, from, to) if horse == from => spot_of(to, spin).leap_to(saddle, progress, 20.0)
    else => saddle
  }
}

view Mount(board: Board, horse: Horse, spin: F64, act: Act?) {
  live spot = spot_of(horse, spin)
  live rider = board.seating.riders[horse]
  live is_reaching =
    act is some(shown) and shown.event.rider == @rider and shown.event.deed is :took(_) | :fumbled

  <g class="mount" data-horse={horse + 1}>
    <g transform={@spot.at_foot()}>
      <path class="pole" d="M 0 0 V {(128.0 - @spot.y) / @spot.scale}"/>
      <circle class="plate" cy="-6" r="11"/>
      <text class="horse-number" y="-1">"{horse + 1}"</text>
    </g>
    <g transform="{@spot.at_saddle()} scale({@spot.facing} 1)"><PaintedHorse horse={horse}/></g>
    <NamedRider rider={@rider} spot={rider_spot(horse, spin, act)} is_reaching={@is_reaching}/>
  </g>
}

view NamedRider(rider: Rider, spot: Spot, is_reaching: Bool) {
  <g class="named rider-{rider.name}" transform={spot.at_saddle()}>
    <g transform="scale({spot.facing} 1)"><SeatedRider rider={rider} is_reaching={is_reaching}/></g>
    <rect x="-28" y="-102" width="56" height="18" rx="9" fill="var(--rider)"/>
    <text class="name" y="-88.5">{rider.label}</text>
  </g>
}

// The arm is drawn back while the riders trade.
view Dispenser(is_out: Bool) {
  <path d="M 752 404 V 200 h 12 V 404 l 16 10 h -44 Z" fill="#fbedd3"/>
  <path d="M 758 400 V 215" stroke="#cf3a45" stroke-width="12" stroke-dasharray="16"/>
  <g transform="translate(758 204) rotate(-12)">
    <g class="ring-arm" class.out={is_out}>
      <circle cx="-52" r="7" fill="none" stroke="#d8cfe6" stroke-width="3"/>
      <rect
        x="-50"
        y="-7"
        width="96"
        height="14"
        rx="3"
        fill="#1d5563"
        stroke="#e2ad48"
        stroke-width="2"
      />
    </g>
    <rect
      x="-32"
      y="-17"
      width="80"
      height="34"
      rx="6"
      fill="#9c2635"
      stroke="#e2ad48"
      stroke-width="2.5"
    />
    <text class="sign" x="8" y="5">"RINGS"</text>
  </g>
}
