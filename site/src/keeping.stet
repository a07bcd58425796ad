// The album on the page: keeping a piece, listing them, and throwing one away.
import icons { Icon }
import page
import storage
import widgets/dialog
import widgets/toasts
import ./album { Album, Kept }
import ./piece { Piece }
import ./readouts { LabelText }
import ./shelf
import ./viewer { Viewer }

// It's read from the browser's storage only once it's wanted.
var album = Album()
var is_storage_hidden = false
pub var is_open = false
var opened: Frozen<Piece>? = none
pub live has_opened_piece = @opened is not none

live other_tabs = storage.watch(shelf.folder, on.outside_change: if @is_open { refresh() })

pub fn open_album() {
  @is_open = true
  refresh()
}

fn close_album() { (@is_open, @opened) = (false, none) }

action refresh() {
  queue if running

  await shelf.in_turn(() => await catch_up())
}

fn catch_up() {
  known = copy @album
  stored = await shelf.read_all(known)
  @is_storage_hidden = stored is none
  if stored is some(entries) { @album.catch_up(entries) }
}

// Unless the album is full, this calls `on_kept` and opens it, to show the new piece.
pub fn keep(piece: Piece, on_kept: fn()) {
  kept = Frozen.of(await shelf.pack(piece))
  await shelf.in_turn(() => {
    await catch_up()
    if @album.is_full() {
      toasts.show("The album is full. Throw a piece away first.", kind: :warning)
      return
    }

    key = @album.next_key(Clock.now(), page.uuid())
    is_stored = await shelf.store(key, kept.value)
    @album.add(key, if is_stored { :stored(kept) } else { :for_this_visit(kept) })
    @is_open = true
    on_kept()
  })
}

action open_piece(kept: Frozen<Kept>) {
  skip if running

  piece = await shelf.unpack(kept.value) else {
    toasts.show("That piece can't be read.", kind: :error)
    return
  }

  if @is_open { @opened = Frozen.of(piece) }
}

action throw_away(key: Text) {
  skip if running

  is_sure = await dialog.confirm(
    "Throw this piece away?",
    detail: "It can't be brought back.",
    accept: "Throw it away",
    decline: "Leave it",
    is_destructive: true,
  )
  if not is_sure { return }
  await shelf.in_turn(() => {
    if @album.entries.get(key) is some(:for_this_visit(_)) or await shelf.erase(key) {
      @album.remove(key)
    } else {
      toasts.show("The browser wouldn't let that piece be thrown away.", kind: :error)
    }
  })
}

pub view AlbumDialog() {
  <dialog.Dialog class="album" aria-label="Album" on.close={close_album()}>
    <header class="row">
      <h2>"Album"</h2>
      <button class="end" on.click={close_album()}>"Back to the curtain"</button>
    </header>
    if @is_storage_hidden {
      <p class="alert warning">
        "This browser won't let the page look for pieces from other visits."
      </p>
    }
    if @album.entries.is_empty() and not refresh.running {
      <p class="empty">
        "There's nothing here yet. Choose Keep, drag a frame round some finished lace, and press “Keep this piece”."
      </p>
    }
    <ul tabindex="-1" aria-busy={refresh.running}>
      for key in @album.newest_first() {
        entry = @album.entries.get(key) else continue
        <li data-key={key}>
          if entry.kept() is some(kept) {
            <button class="plain opener" on.click={open_piece(kept)}>
              <Thumbnail kept={kept}/>
              <span>"Open it"</span>
            </button>
            <LabelText label={kept.label}/>
          } else {
            <p class="unreadable">"This piece can't be read."</p>
          }
          if entry is :for_this_visit(_) {
            <p class="alert warning" role="alert">
              "The browser wouldn't store this piece, so it won't outlast this visit."
            </p>
          }
          <div class="row">
            <button class="ghost end" on.click={throw_away(key)}>
              <Icon name={icons.trash_2}/>"Throw away"
            </button>
          </div>
        </li>
      }
    </ul>
  </dialog.Dialog>
  if @opened is some(piece) { <Viewer piece={piece} on.close={@opened = none}/> }
}

view Thumbnail(kept: Frozen<Kept>) {
  var file = Files.from_bytes("piece.png", "image/png", kept.thumbnail)

  <img file={@file} alt="The piece, on velvet"/>
}
