// Inside Out Umbrellas: draw between round mirrors, and watch each stroke repeat into lace.
import icons { Icon }
import widgets/dialog
import widgets/menus
import widgets/tooltips
import ./double_click
import ./drag
import ./edits
import ./help { Help }
import ./history
import ./keys
import ./layers
import ./library
import ./look
import ./notices { Notices }
import ./panel { Panel }
import ./patterns { Pattern }
import ./poster_dialog { PosterDialog }
import ./rename_dialog { RenameDialog }
import ./shelf { Work }
import ./shelf_dialog { ShelfDialog }
import ./stage { Stage }
import ./store
import ./studio

// Nothing takes a design off the shelf without asking first.
claim before store.remove(_) { dialog.confirm returned true }

type Sheet = poster | help | shelf | rename(Work)

var sheet: Sheet? = none

view Page() {
  <div
    class="app"
    class.dark={look.sky == :night}
    class.light={look.sky == :day}
    inert={not studio.is_ready}
    on.mount={double_click.watch()}
    on.keydown={keys.press(event)}
  >
    <header>
      <h1><Icon name={icons.umbrella}/><span>"Inside Out Umbrellas"</span></h1>
      if studio.is_ready { <OpenName/> }
      <div class="commands">
        <HistoryButtons/>
        <PatternMenu/>
        <button id="my-designs" class="ghost" on.click={@sheet = :shelf}>
          <Icon name={icons.library_big}/>
          "My designs"
        </button>
        <IconButton label="How it works" on.click={@sheet = :help}>
          <Icon name={icons.circle_question_mark}/>
        </IconButton>
        <button class="primary" aria-label="Save a poster" on.click={@sheet = :poster}>
          <Icon name={icons.image_down}/>
          <span>"Save a poster"</span>
        </button>
      </div>
    </header>
    <Panel/>
    <main>
      if studio.is_ready { <Stage/> }
      <p id="tally" aria-busy={not layers.progress.is_done}>
        {layers.progress.copies.with_noun("reflection", "reflections")}
        if layers.progress.depth is :up_to(most) { ", to depth {most}" }
      </p>
    </main>
    if @sheet == :poster { <PosterDialog on.close={@sheet = none}/> }
    if @sheet == :help { <Help on.close={@sheet = none}/> }
    if @sheet == :shelf { <ShelfDialog on.close={@sheet = none}/> }
    if @sheet is some(:rename(work)) {
      <RenameDialog key={work.id} work={work} on.close={@sheet = none}/>
    }
    <dialog.ConfirmDialog/>
    <Notices/>
    <tooltips.Tooltips/>
  </div>
}

view OpenName() {
  <button
    id="name"
    class="plain"
    aria-label="{studio.work.name}: rename the open design"
    data-tip="Rename this design"
    on.click={@sheet = :rename(studio.work)}
  >
    <bdi>{studio.work.name}</bdi>
    <Icon name={icons.pencil}/>
  </button>
}

view HistoryButtons() {
  <IconButton label="Undo" disabled={not history.can_undo} on.click={edits.undo_step()}>
    <Icon name={icons.undo_2}/>
  </IconButton>
  <IconButton label="Redo" disabled={not history.can_redo} on.click={edits.redo_step()}>
    <Icon name={icons.redo_2}/>
  </IconButton>
  <button
    class="ghost"
    aria-label="Wash away the ink"
    data-tip="Wash away the ink, and keep the umbrellas"
    disabled={drag.design.strokes.is_empty()}
    on.click={edits.clear_ink()}
  >
    <Icon name={icons.cloud_rain}/>
    <span>"Wash away"</span>
  </button>
}

view PatternMenu() {
  <menus.Menu class="ghost" aria-label="Patterns">
    view label() {
      <Icon name={icons.flower}/>
      <span>"Patterns"</span>
    }
    for pattern in Pattern.all {
      <menus.MenuItem on.click={library.start_from(pattern)}>{pattern.label}</menus.MenuItem>
    }
  </menus.Menu>
}

view IconButton(label: Str, children: view(), ...button) {
  <button class="ghost icon" aria-label={label} data-tip={label} ...>children()</button>
}
