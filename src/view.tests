import ./driver { Driver, back_tab, down }
import ./samples { example_disk }

with Fs, Disk, FileInfo, FileControl = example_disk()

test "each item has its chance, average and waits in the selected chest" {
  expect Driver().screen.contains("saddle 31.48% 0.36 2 7")
  expect Driver().screen.contains("★ portal_key 0.90% 0.0090 77 256")
  expect Driver(back_tab + down).screen.contains("rail 87.50% 9.00 1 2")
}
