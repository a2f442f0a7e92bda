// The confusions that a class has shown, and which students have shown each.
import /share/confusion { Confusion }

// The two stay apart, since a name can look like anything, including an address.
pub data Named { name: Text, email: Text }
pub Named is Ordered

pub data CommonConfusion { key confusion: Confusion, slips: Int, students: List<Named> }

// Takes each student with what her slips were blamed on. The most widespread comes first.
pub fn among(students: [(Named, List<Confusion>)]) -> List<CommonConfusion> {
  claim every common in result { common.slips > 0 and sums_up(common, students) }

  // None is left out or listed twice.
  claim every student in students {
    every cause in student.1 {
      any common in result { common.confusion == cause }
    }
  }

  claim every at, later in result {
    every earlier in result[..at] {
      earlier.confusion != later.confusion
        and (earlier.students.size, earlier.slips) >= (later.students.size, later.slips)
    }
  }

  all = Confusion.all.map(suspect => CommonConfusion(suspect, students))
  found = all.filter(it => it.slips > 0)
  prove every j in 0..found.size {
    every i in 0..j { found[i].confusion != found[j].confusion }
  }

  found.sorted_by(it => (-it.students.size, -it.slips))
}

fn CommonConfusion.new(
  suspect: Confusion,
  students: [(Named, List<Confusion>)],
) -> CommonConfusion {
  claim result.confusion == suspect and sums_up(result, students)
  claim every student in students {
    if student.1.has(suspect) { result.slips > 0 }
  }

  CommonConfusion {
    confusion: suspect,
    slips: students.sum(((_, blamed)) => blamed.count(it => it == suspect)),
    students: students.filter(((_, blamed)) => blamed.has(suspect)).map(it => it.0).sorted(),
  }
}

// It has all the slips that its confusion was blamed for, and names just those who made them.
spec fn sums_up(common: CommonConfusion, students: [(Named, List<Confusion>)]) -> Bool {
  suspect = common.confusion
  names = students.filter(((_, blamed)) => blamed.has(suspect)).map(it => it.0)
  common.slips == students.sum(((_, blamed)) => blamed.count(it => it == suspect))
    and is_permutation(common.students, names)
}
