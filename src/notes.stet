// What the command points out on standard error. report.stet has the words.
import ./roast/roast { Phase }

pub type Note =
  | gap(length: Duration, end: Duration)
  | unbelievable(line_number: Int, temperature: F64)
  | repeated(line_number: Int, time: Duration)
  | mark_left_out(line_number: Int)
  | mark_unused(line_number: Int, phase: Phase)
  | no_first_crack(batch: Int, is_dumped: Bool)
  | empty_drum(batch: Int)
  | late_charge
  | no_turning_point
  | no_dump
