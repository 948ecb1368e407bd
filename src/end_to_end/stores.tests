// The stores that the tests begin with.
import server/scenarios { remove_file, write_file }
import ./helpers { contents, ok, receipt_size }
import ../main { with_program }

pub fn with_empty_store(scene: fn()) {
  with_program(() => {
    _ = ok("init")
    scene()
  })
}

// A baptism, a passenger list and a will are one person, who isn't the one in a burial entry.
pub fn with_family(scene: fn()) {
  with_empty_store(() => {
    _ = ok("same baptism passenger --source 'age and parish'")
    _ = ok("same will passenger --source signature")
    _ = ok("different baptism burial --source 'died an infant'")
    scene()
  })
}

// Leaves what a backup has.
pub fn keep_only_the_log() {
  for number in 1..=3 { remove_file("store/overlay-0000000{number}") }
}

// The family's store, sealed and with claim 2 withdrawn, as an earlier build wrote it.
const old_store = embed "../samples/before-receipts/"

pub fn with_old_store(scene: fn()) {
  with_program(() => {
    for (name, bytes) in old_store { write_file("store/{name}", bytes) }
    scene()
  })
}

// Where a crash stopped a store's last change, and what the store had before it.
pub type Tear = after_overlay | after_bare_log | in_receipt | before_receipts

pub fn with_torn_store(tear: Tear, scene: fn()) {
  if tear is :before_receipts {
    with_old_store(() => {
      tear_last_change(5)
      scene()
    })
  } else {
    with_family(() => {
      _ = ok("same census tithe -s address")
      tear_last_change(if tear is :in_receipt { 5 } else { receipt_size + 5 })
      if tear is :after_bare_log { keep_only_the_log() }
      scene()
    })
  }
}

fn tear_last_change(lost_size: Size) {
  log = contents("claims.log")
  write_file("store/claims.log", log[..log.size - lost_size])
  remove_file("store/overlay-00000004")
}
