// The album on the page: keeping a piece, listing them, and throwing one away.
import icons { Icon }
import page
import widgets/dialog
import widgets/toasts
import ./album { Album, Kept }
import ./draw/thumbnail
import ./piece { Piece }
import ./readouts { LabelText }

var album = Album()
pub var is_open = false

pub fn open_album() { @is_open = true }

// Returns false if the album is full. Otherwise it opens, to show the new piece.
pub fn keep(piece: Piece) -> Bool {
  kept = Frozen.of(Kept { label: piece.label(), thumbnail: await thumbnail.of(piece), piece })
  if @album.is_full() {
    toasts.show("The album is full. Throw a piece away first.", kind: :warning)
    return false
  }

  @album.add(@album.next_key(Clock.now(), page.uuid()), kept)
  @is_open = true
  true
}

action throw_away(key: Text) {
  skip if running

  is_sure = await dialog.confirm(
    "Throw this piece away?",
    detail: "It can't be brought back.",
    accept: "Throw it away",
    decline: "Leave it",
    is_destructive: true,
  )
  if is_sure { @album.remove(key) }
}

pub view AlbumDialog() {
  <dialog.Dialog class="album" aria-label="Album" on.close={@is_open = false}>
    <header class="row">
      <h2>"Album"</h2>
      <button class="end" on.click={@is_open = false}>"Back to the curtain"</button>
    </header>
    if @album.entries.is_empty() {
      <p class="empty">
        "There's nothing here yet. Choose Keep, drag a frame round some finished lace, and press “Keep this piece”."
      </p>
    }
    <ul tabindex="-1">
      for key in @album.newest_first() {
        kept = @album.entries.get(key) else continue
        <li>
          <Thumbnail kept={kept}/>
          <LabelText label={kept.label}/>
          <div class="row">
            <button class="ghost end" on.click={throw_away(key)}>
              <Icon name={icons.trash_2}/>"Throw away"
            </button>
          </div>
        </li>
      }
    </ul>
  </dialog.Dialog>
}

view Thumbnail(kept: Frozen<Kept>) {
  var file = Files.from_bytes("piece.png", "image/png", kept.thumbnail)

  <img file={@file} alt="The piece, on velvet"/>
}
