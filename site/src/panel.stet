// The tools, which are beside the square, or under it on a phone.
import browser
import icons { Icon }
import ./depth { Depth, last_notch }
import ./double_click
import ./drag
import ./edits
import ./gesture { Kit, Nib, Tool }
import ./hint { hint }
import ./look
import ./selection
import ./stroke { Ink }
import ./studio

pub view Panel() {
  <aside aria-label="Tools">
    <p class="hint" role="status">{hint(drag.design, studio.kit_in_use)}</p>
    <fieldset class="tools">
      <legend>"Tool"</legend>
      <ToolButton tool={:pen} label="Pen"><Icon name={icons.pen_line}/></ToolButton>
      <ToolButton tool={:ring} label="Ring"><Icon name={icons.circle}/></ToolButton>
      <ToolButton tool={:eraser} label="Erase"><Icon name={icons.eraser}/></ToolButton>
      <ToolButton tool={:hand} label="Pan"><Icon name={icons.hand}/></ToolButton>
    </fieldset>
    <fieldset class="inks">
      <legend>"Ink"</legend>
      for ink in Ink.all { <InkButton ink={ink}/> }
    </fieldset>
    <fieldset class="nibs">
      <legend>"Line"</legend>
      for nib in Nib.all { <NibButton nib={nib}/> }
    </fieldset>
    <DepthControl/>
    <UmbrellaControls/>
    <WeatherControls/>
  </aside>
}

// The slider keeps its arrows to itself, or they'd move the selected umbrella or the view.
view DepthControl() {
  <fieldset class="depth">
    <legend>"Depth"</legend>
    <input
      type="range"
      aria-label="Depth"
      aria-valuetext={look.depth.label()}
      min="1"
      max={last_notch}
      value={look.depth.notch()}
      on.input={look.choose_depth(Depth.at(value))}
      on.mount={double_click.guard_slider(element)}
      on.keydown={if event.key.starts_with("Arrow") { event.stop_propagation() }}
    />
    <span aria-hidden="true">{look.depth.label()}</span>
  </fieldset>
}

view UmbrellaControls() {
  <fieldset class="umbrellas">
    <legend>"Umbrellas"</legend>
    <Choice
      caption="Add"
      aria-label="Add an umbrella"
      disabled={drag.design.layout.is_full()}
      on.click={edits.add_umbrella()}
    >
      <Icon name={icons.umbrella}/>
    </Choice>
    <Choice
      caption="Remove"
      aria-label="Remove the selected umbrella"
      disabled={selection.umbrella is none}
      on.click={edits.remove_umbrella()}
    >
      <Icon name={icons.trash_2}/>
    </Choice>
    <Choice
      caption="Pin"
      aria-label="Pin the umbrellas"
      aria-pressed={studio.kit.is_pinned}
      on.click={studio.choose(Kit { ..studio.kit, is_pinned: not studio.kit.is_pinned })}
    >
      <Icon name={icons.pin}/>
    </Choice>
    <Choice
      caption="Hide"
      aria-label="Hide the umbrellas"
      aria-pressed={not look.shows_umbrellas}
      on.click={look.show_umbrellas(not look.shows_umbrellas)}
    >
      <Icon name={icons.eye_off}/>
    </Choice>
  </fieldset>
}

view WeatherControls() {
  <fieldset class="weather">
    <legend>"Weather"</legend>
    <Choice
      caption="Daylight"
      aria-label="Daylight"
      aria-pressed={look.sky == :day}
      on.click={look.toggle_daylight()}
    >
      <Icon name={icons.sun}/>
    </Choice>
    <Choice
      caption="Rain"
      aria-label="Rain"
      aria-pressed={look.is_raining}
      on.click={look.toggle_rain()}
    >
      <Icon name={icons.droplets}/>
    </Choice>
  </fieldset>
}

// A button that has an icon over a word.
view Choice(caption: Str, children: view(), ...button) {
  <button class="plain choice" ...>
    children()
    <span>{caption}</span>
  </button>
}

view ToolButton(tool: Tool, label: Str, children: view()) {
  <Choice
    caption={label}
    aria-label={label}
    aria-pressed={studio.kit.tool == tool}
    on.click={studio.choose(Kit { ..studio.kit, tool })}
  >
    children()
  </Choice>
}

// The swatch shows the color of a stroke, and the color that its reflections turn.
view InkButton(ink: Ink) {
  <button
    class="plain swatch"
    aria-label="{ink.label} ink"
    aria-pressed={studio.kit.ink == ink}
    style.--light={look.sky.ink}
    style.--chroma={ink.chroma}
    style.--hue={ink.hue}
    style.--drift={ink.drift}
    on.click={studio.choose(Kit { ..studio.kit.for_drawing(), ink })}
  ></button>
}

view NibButton(nib: Nib) {
  <button
    class="plain choice"
    aria-label="{nib.label} line"
    aria-pressed={studio.kit.nib == nib}
    on.click={studio.choose(Kit { ..studio.kit.for_drawing(), nib })}
  >
    <svg viewBox="0 0 40 20" aria-hidden="true">
      <path d="M6 13 Q13 3 20 10 T34 7" stroke-width={nib.width * 0.8}/>
    </svg>
  </button>
}
