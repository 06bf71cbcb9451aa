// The three people on the map, and where each of them stands in every scene.
import /site/src/acting
import /site/src/game
import /site/src/rules/floor { Room }
import /site/src/rules/position { Usher }
import ./figures { Chair, Chamber, SpeakerFigure, UsherFigure }
import ./geometry { Point, chair_footing, footing_of, map_width }

pub view Cast(on.choose: Room) {
  <Standing at={chair_footing}>
    if acting.scene == :seated { <g class="chamber"><Chamber/></g> }
    <Chair/>
  </Standing>
  <Standing
    at={speaker_footing()}
    id="speaker"
    class="in-{acting.scene.name}"
    on.click={on.choose(game.shown.speaker)}
  >
    <g class="pose">
      <Hop key={game.shown.speaker}><SpeakerFigure mood={game.mood}/></Hop>
    </g>
  </Standing>
  for usher in Usher.all {
    room = game.shown.room_of(usher)
    <Standing
      at={usher_footing(usher)}
      id="usher-{usher.name}"
      class="in-{acting.scene.name}"
      on.click={on.choose(room)}
    >
      if game.selected == usher and game.chase.outcome() == :undecided {
        <ellipse class="spotlight {usher.name}" cy="-32" rx="30" ry="36"/>
      }
      <Hop key={room}><UsherFigure usher={usher}/></Hop>
    </Standing>
  }
  if game.previewed is some(move) {
    <Standing at={footing_of(game.plan, move.to)} class="ghost-usher" key={move}>
      <UsherFigure usher={move.usher}/>
    </Standing>
  }
}

fn speaker_footing() -> Point {
  usual = footing_of(game.plan, game.shown.speaker)
  match acting.scene {
    :waiting | :replying => usual
    :seizing => usual.shifted(16, 0)
    :hauling => chair_footing.shifted(-6, 0)
    :seated => chair_footing.shifted(0, -11)
    :fled => usual.shifted(2 * map_width(game.plan), 0)
  }
}

// The usher who caught him leads the way to the Chair, and ends up on its left.
fn usher_footing(usher: Usher) -> Point {
  room = game.shown.room_of(usher)
  is_captor = room == game.shown.speaker
  match acting.scene {
    :seizing if is_captor => footing_of(game.plan, room).shifted(-20, 0)
    :hauling | :seated => chair_footing.shifted(if is_captor { -58 } else { 60 }, 8)
    else => footing_of(game.plan, room)
  }
}

view Standing(at: Point, children: view(), ...g) {
  <g class="standing" role="presentation" style.transform="translate({at.x}px, {at.y}px)" ...>
    children()
  </g>
}

// It hops when it appears, so its key is the room that has just been entered.
view Hop(children: view()) { <g class="hop">children()</g> }
