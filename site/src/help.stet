import icons { Icon }
import widgets/shortcuts
import ./commands { building_commands, commands }
import ./scores { near_par }
import ./sheet { Sheet }

pub view Help(on.close) {
  <Sheet title="How to tend the fire" on.close={on.close()}>
    <div class="help">
      <section>
        <h3>"The aim"</h3>
        <p>
          "Make a rest for the kettle. Each foot needs unburnt wood, at the same height. Everything between the feet has to lie lower, and include an ember with nothing on top of it."
        </p>
        <p>
          "Par is the fewest pokes that can do it, and earns three stars. Up to {near_par} more earns two."
        </p>
      </section>
      <section>
        <h3>"A poke"</h3>
        <p>
          "Drag a log sideways, or tap it and then one of its arrows. It slides one notch, and the fire takes one step."
        </p>
        <p>
          "Before and after that step, any piece with nothing under it falls whole until it lands."
        </p>
      </section>
      <Burning/>
      <section>
        <h3>"Looking ahead"</h3>
        <p>
          "Hold a drag, point at an arrow, or press Shift with ← or →, to see what that poke would do. Drag back to think again."
        </p>
        <ul class="legend">
          <li class="catches"><Icon name={icons.flame}/>"This section will catch."</li>
          <li><Icon name={icons.x}/>"This one will crumble."</li>
          <li class="lands"><Icon name={icons.square_dashed}/>"A piece will land here."</li>
        </ul>
      </section>
      <section class="keys">
        <h3>"Keys"</h3>
        <shortcuts.Sheet commands={commands}/>
      </section>
      <Building/>
      <section class="keys">
        <h3>"Keys for building"</h3>
        <shortcuts.Sheet commands={building_commands}/>
      </section>
    </div>
  </Sheet>
}

view Burning() {
  <section>
    <h3>"The fire"</h3>
    <ol class="stages">
      <li class="wood">"Wood"</li>
      <li class="blazing">"Blazing"</li>
      <li class="fading">"Fading"</li>
      <li class="ash">"Ash"</li>
    </ol>
    <p>
      "A section moves on one stage if it touches both an ember and open air. Corners don't count. Otherwise it stays as it is, so a lone or smothered ember keeps glowing. Ash holds nothing up, and never burns again."
    </p>
  </section>
}

view Building() {
  <section>
    <h3>"Building a fire"</h3>
    <p>
      "The hammer opens your draft. Drag along empty squares of a row to lay a log. With the other tools, tap a log to remove it, or a section to make it wood, blazing or fading. The heap drops after each change, but nothing burns."
    </p>
    <p>
      "You can move the kettle's feet, two to four columns apart, clear the hearth, or start from a copy of the fire that you were playing. Undo takes back one change at a time."
    </p>
  </section>
  <section>
    <h3>"Lighting and sharing it"</h3>
    <p>
      "“Light it” works out par, and adds the fire to “Your fires” in the list, where you can also delete it. It needs an ember, some wood off the ground, and a way to win that takes at least one poke. A fire with too many ways to go is too tangled to light."
    </p>
    <p>
      "Its stars don't count toward the night's. “Copy link” gives an address that holds the whole fire, but not how to win it."
    </p>
  </section>
  <section>
    <h3>"Replacing one of your fires"</h3>
    <p>
      "Pick the fire, open your draft, and press “Replace”. The draft is checked as it is for lighting, and then takes that fire's place in the list. It keeps the old name if the draft has none."
    </p>
    <p>
      "If only the name has changed, the score and pokes stay. Otherwise you're asked first, since they go with the old version."
    </p>
  </section>
}
