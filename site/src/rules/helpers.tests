import ./weighing { Count, Scale, Weighing, Weight }

pub fn weighed(stones: Count, weight: Weight, scale: Scale = :hundredths) -> Weighing {
  Weighing { stones, weight, scale }
}
