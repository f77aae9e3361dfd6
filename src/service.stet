// What the new mail service accepts.
import ./split { Limits, Positive }

pub data Service { limits: Limits, can_forward: Bool }

pub fn Service.new(max_length: Positive, max_parts: Positive, can_forward: Bool = true) -> Service {
  Service { limits: Limits { max_length, max_parts }, can_forward }
}
