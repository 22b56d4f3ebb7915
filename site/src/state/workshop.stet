// Which supper is being plumbed.
import ../rules/castle { SupperIndex, suppers }

pub var supper_index: SupperIndex = 0
pub live supper = suppers[@supper_index]
pub live plumbing = @supper.as_found()
