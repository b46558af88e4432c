// What a visitor sees, at any address. Signing in takes them on to it.
import router
import ../../share/setup { Setup }
import ../../share/track { Move, Track }
import ../../src/games { Turn }
import ./board { Board, Office }
import ./car { Car }
import ./how_to_play { HowToPlay }
import ./profile { Profile }
import ./sign_in { SignInForm }

// This is a game of three, as the first seat might see it.
const sample_moves: List<Move> = [
  Move { place: 3, piece: :steep_climb },
  Move { place: 0, piece: :drop },
  Move { place: 1, piece: :climb },
  Move { place: 4, piece: :steep_drop },
  Move { place: 5, piece: :steep_drop },
  Move { place: 7, piece: :steep_climb },
  Move { place: 8, piece: :steep_climb },
  Move { place: 2, piece: :climb },
  Move { place: 10, piece: :steep_drop },
]

pub view Welcome() {
  <main class="flow">
    <div class="welcome">
      <hgroup>
        <h1>"The Commuter Coaster"</h1>
        <p>
          "Everyone rides the same roller coaster to work, and wants it crawling just as it passes their secret office. Build the track together, for 2 to 6 friends."
        </p>
        if router.segments().first() == "games" {
          <p class="alert primary">
            "Sign in or create an account, and we'll take you to your game."
          </p>
        }
      </hgroup>
      <SampleBoard/>
      <SignInForm/>
    </div>
    <HowToPlay/>
  </main>
}

view SampleBoard() {
  track = Track { launch_speed: 5, moves: sample_moves }
  turns = List.filled_by(sample_moves.size, turn => {
    Turn { move: sample_moves[turn], seat: turn % 3, was_missed: false }
  })

  offices = [3, 8].map(place => Office { place, seat: 0, label: "You" })

  <div class="sample" aria-hidden="true">
    <Board towers={Setup.usual("Sample").towers} track={track} turns={turns} offices={offices}>
      <Car profile={Profile(track)} rider_count={3} position={3.4}/>
    </Board>
  </div>
}
