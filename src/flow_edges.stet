// An edge of a flow problem, which ranked_flow lays out and rerouting improves.

pub data Edge {
  from: u32,
  to: u32,
  capacity: u32,
  cost: u32 = 0,
  risk_class: u32? = none,  // Class 0 is the riskiest, and a safe edge has none.
  flow: u32 = 0,
  is_free: Bool = true,  // whether what's been settled so far still lets the flow change
}
