// A browser that's killed can lose a minute of :local, but not of :unsent. The save stays in
// :local, where every version of the page looks for it, and this keeps a backup of its text in
// :unsent.
import json { Json }
import storage
import ./rules/save { save_key }

// What a crash took comes back a moment after the page opens, and a backup that was made before
// then would take its place. This also leaves time to reach the disk within five seconds.
const delay = 2s

// Each backup has the next number. The fields have no defaults, since one whose name was damaged
// would then be read as empty.
data Backup { number: u32, text: Text }
Backup is Json

live latest = storage.slot(
  "hopscotch-backup",
  Backup { number: 0, text: "" },
  area: :unsent,
  shows_notice: false,
  on.outside_change: recover(),
)

// The latest backup's number again. This copy is kept beside the save, so a crash sets them back
// together. That's how a crash is told from damage, or from another tab's move. Browsers already
// have it under this key.
live number_beside_save = storage.slot("hopscotch-backup-count", u32(0), shows_notice: false)

task back_up_on_opening {
  recover()
  back_up()
}

// Call this whenever the save has changed.
pub action back_up() {
  skip if running

  await sleep(delay)
  text = Storage.get(:local, save_key) else return
  if text == @latest.value.text { return }

  // The number goes first, or another tab could take the backup for one that a crash had left.
  @number_beside_save.read_again()
  number = @number_beside_save.value +% 1
  @number_beside_save.set(number)
  if not @number_beside_save.has_failed { @latest.set(Backup { number, text }) }
}

// Puts the backup in the save's place, if a crash has set the save back.
fn recover() {
  @number_beside_save.read_again()
  Backup { number, text } = @latest.value
  if @number_beside_save.is_unreadable or number <= @number_beside_save.value { return }
  if Storage.set(:local, save_key, text) { @number_beside_save.set(number) }
}
