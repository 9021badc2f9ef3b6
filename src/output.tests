import sim
import system { FakeDisk }

fn disk_with_list() -> FakeDisk {
  var disk = FakeDisk.new()
  disk.files["list.csv"] = copy "old".bytes
  disk
}

with Fs, Disk, FileInfo, FileControl = disk_with_list()

fn save_rows() {
  save("list.csv", [1, 2, 3, 4, 5, 6, 7, 8, 9], sync_bytes: 8, row => copy "{row}\n".bytes)
}

const rows = "1\n2\n3\n4\n5\n6\n7\n8\n9\n"

test "pieces are saved in order, across early syncs" {
  save_rows()
  expect io.read_text("list.csv") == rows
}

test "whatever fails, the list is whole, and one that was saved outlasts a power cut" {
  var is_saved = false
  simulate(() => {
    {
      save_rows()
      is_saved = true
    } catch _ {}
  })

  Disk.restart(Sim.below(9))
  found = io.read_text("list.csv")
  expect found == rows or (found == "old" and not is_saved)
}
