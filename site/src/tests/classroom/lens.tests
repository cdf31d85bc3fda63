// What the Lens is given to show.
import ../../classroom { Classroom }
import ../../rules/paper { vector }
import ../../snapshot { Sliver, Snapshot }

test "the lens puts a bead on just the north tips that hold a link" {
  set_time_limit(120s)
  var room = Classroom.prepared(has_teacher: false)
  room.obey(:pick_up(:lens))
  room.obey(:move(1, vector(140.0, 50.0)))
  (stock, lens) = (room.lesson.stock, Snapshot.of(room).lens else panic("there's no lens"))
  expect 0 < lens.close_ups.count(one => one.is_linked) < lens.close_ups.size
  for one in lens.close_ups {
    index = stock.loose.find_where(filing => Sliver.of(filing).middle() == one.sliver.middle())
      else panic("the lens shows a filing that isn't there")
    expect one.is_linked == (stock.links.tips[index].north is not none)
  }
}
