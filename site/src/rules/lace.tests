import ./samples { Sample }

fn order(sample: Sample) -> Order {
  Order { origin: PathId { notch: 100, seed: sample.seed() }, seed: sample.seed(), threads: 5 }
}

fn strand(sample: Sample) -> Frozen<Strand> {
  Frozen.of(Strand.weave(100, order(sample)) else panic("a sample closes"))
}

test "a launch for one notch can't be woven at another, or put in its lace" {
  expect Strand.weave(101, order(:bean)) is none
  var lace = Lace(101)
  lace.add(strand(:bean))
  expect lace.strands.is_empty()
}

test "the bounds take in both worlds, and the outermost thread" {
  var lace = Lace(100)
  lace.add(strand(:ring))

  // The ring's radius is 0.575, and two more threads lie outside it, 0.016 apart.
  bounds = lace.bounds()
  expect bounds.left.is_near(-0.607, 0.005)
    and bounds.top.is_near(0.607, 0.01)
    and bounds.right == 1.1
  expect lace.strand(order(:ring).origin) is not none and lace.strand(order(:bean).origin) is none
}

test "a strand is named for its own path, and has all the threads that were ordered" {
  sample = each(Sample.bean, Sample.four_petals)
  expect strand(sample).look == sample.look() and strand(sample).ribbon.thread_count() == 5
}
