# Local Film Spend

An HTTP service on Postgres for a regional film commission. It follows a production's invoices down
through subcontractors, to work out how much money really stayed in the region.
