type Step = input(List<u8>) | skip(u8) | keep(u8) | write(List<u8>, u8) | clear

test "a page behaves as two separate lists would" (steps: List<Step>) {
  var page = Page.new(0), unread = List<u8>(), answer = List<u8>()
  for step in steps {
    match step {
      :input(bytes) => {
        page.add_input(bytes)
        unread.extend(bytes)
      }
      :skip(most) => {
        size = min(Int(most), unread.size)
        page.skip(size)
        unread.remove_range(0, size)
      }
      :keep(most) => {
        size = min(Int(most), unread.size)
        page.keep(size)
        answer.extend(unread[..size])
        unread.remove_range(0, size)
      }
      :write(bytes, spare) => {
        page.write(bytes.size + 64 * Int(spare), (edit room) => {
          room.fill('?')
          room[..bytes.size].copy_from(bytes)
          bytes.size
        })

        answer.extend(bytes)
      }
      :clear => {
        page.clear()
        (unread, answer) = ([], [])
      }
    }

    expect page.unread() == unread and page.answer() == answer
  }
}
