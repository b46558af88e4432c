import icons { Icon }

pub view HowToPlay() {
  <section>
    <h2>"How to play"</h2>
    <ol class="steps">
      <li>
        <Icon name={icons.briefcase_business}/>
        <h3>"Keep your offices secret"</h3>
        <p>
          "You work in two of the twelve towers, one in each half of the row. Only you know which."
        </p>
      </li>
      <li>
        <Icon name={icons.roller_coaster}/>
        <h3>"Take turns to build"</h3>
        <p>
          "Put a piece from your hand at any empty tower. Climbs slow the car and drops speed it up, from that tower to the end."
        </p>
      </li>
      <li>
        <Icon name={icons.octagon_alert}/>
        <h3>"Never stall the car"</h3>
        <p>
          "Empty places count as flat. A piece is refused if it would bring the speed below 1 anywhere."
        </p>
      </li>
      <li>
        <Icon name={icons.snail}/>
        <h3>"Crawl in to win"</h3>
        <p>
          "When the track is complete, add up the speeds at your two offices. The lowest total wins."
        </p>
      </li>
    </ol>
  </section>
}
