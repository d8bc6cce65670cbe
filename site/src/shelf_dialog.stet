// My designs.
import icons { Icon }
import uploads
import widgets/dialog
import ./design_file { may_be_design, read_file }
import ./library
import ./rename_dialog { RenameDialog }
import ./shelf { Work }
import ./store
import ./studio
import ./thumbnails { Painter, Thumbnail }

pub view ShelfDialog(on.close) {
  var renaming: Work? = none
  var refusal: Text? = none

  fn open(work: Work) {
    library.open(work)
    on.close()
  }

  fn duplicate(work: Work) {
    library.add(work.name, work.design)
    Window.focus("open-{studio.work.id}")
  }

  action open_file(file: File) {
    queue if running

    @refusal = none
    preamble = "“{Files.name(file)}” wasn't opened."

    // Its start is enough to refuse a film that's picked by mistake, which takes seconds to read.
    start = Files.slice(file, 0, min(Files.size(file), 100))
    is_worth_reading = may_be_design(await Files.read_bytes(start) else [])
    bytes = await Files.read_bytes(if is_worth_reading { file } else { start }) else {
      @refusal = "{preamble} The browser couldn't read it."
      return
    }

    (name, design) = read_file(bytes) catch problem {
      @refusal = "{preamble} {problem.reason()}"
      return
    }

    library.add(name, design)
    await on.close()
  }

  <dialog.Dialog class="shelf" aria-label="My designs" on.close={on.close()}>
    <header>
      <h2>"My designs"</h2>
      <uploads.FileButton multiple={false} on.files={for file in value { open_file(file) }}>
        <Icon name={icons.folder_open}/>
        "Open a file"
      </uploads.FileButton>
      <button class="ghost icon" aria-label="Close" on.click={on.close()}>
        <Icon name={icons.x}/>
      </button>
    </header>
    if @refusal is some(refusal) { <p class="alert danger" role="alert">{refusal}</p> }
    <div class="boards" tabindex="-1">
      if store.find(studio.work.id) is none {
        <div class="unshelved">
          <p class="muted">
            "“"
            <bdi>{studio.work.name}</bdi>
            "” is open, and joins the shelf if you change or rename it."
          </p>
          <div class="deeds">
            <RenameButton label="the open design" on.click={@renaming = studio.work}/>
            <SaveButton label="the open design" work={studio.work}/>
          </div>
        </div>
      }
      if store.works.is_empty() { <p class="empty">"The shelf is empty."</p> }
      <Painter works={store.works}>
        <ul>
          for work in store.works {
            <li class="shelved">
              <OpenButton work={work} on.click={open(work)}/>
              <div class="deeds">
                <RenameButton label={work.name} on.click={@renaming = work}/>
                <Deed
                  caption="Duplicate"
                  aria-label="Duplicate {work.name}"
                  on.click={duplicate(work)}
                >
                  <Icon name={icons.copy_plus}/>
                </Deed>
                <SaveButton label={work.name} work={work}/>
                <Deed
                  caption="Delete"
                  aria-label="Delete {work.name}"
                  on.click={library.ask_to_delete(work)}
                >
                  <Icon name={icons.trash_2}/>
                </Deed>
              </div>
            </li>
          }
        </ul>
      </Painter>
    </div>
  </dialog.Dialog>
  if @renaming is some(work) {
    <RenameDialog key={work.id} work={work} on.close={@renaming = none}/>
  }
}

view OpenButton(work: Work, ...button) {
  live is_open = work.id == studio.work.id

  <button
    id="open-{work.id}"
    class="plain opener"
    aria-label="Open {work.name}"
    aria-current={@is_open}
    ...
  >
    <Thumbnail id={work.id}/>
    <span>
      <bdi class="title">{work.name}</bdi>
      <small class="muted">{work.design.strokes.size.with_noun("stroke", "strokes")}</small>
      if @is_open { <span class="badge primary">"Open now"</span> }
    </span>
  </button>
}

view RenameButton(label: Str, ...button) {
  <Deed caption="Rename" aria-label="Rename {label}" ...><Icon name={icons.pencil}/></Deed>
}

view SaveButton(label: Str, work: Work) {
  <Deed
    caption="Save to a file"
    aria-label="Save to a file: {label}"
    on.click={library.download(work)}
  >
    <Icon name={icons.download}/>
  </Deed>
}

// A button that has an icon over its words.
view Deed(caption: Str, children: view(), ...button) {
  <button class="plain deed" ...>
    children()
    <span>{caption}</span>
  </button>
}
