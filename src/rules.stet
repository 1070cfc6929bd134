// The commission's rules, as they apply at one level of a chain of subcontractors.
import json { Json }
import sql { Row }

// Whether a vendor is in the region. The commission decides that, and never the vendor.
pub type Location = local | outside
pub Location is Json
pub Location is Row
