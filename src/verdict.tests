test cause_of_gap {
  :closed, :closed, false => :rounding
  :nearly, :closed, false => :rounding
  :closed, :nearly, false => :gave_up_on_rounding
  :nearly, :nearly, false => :gave_up_on_rounding
  :closed, :open, false   => :stuck
  :open, :closed, false   => :stuck
  :open, :nearly, false   => :stuck
  :closed, :closed, true  => :rounding
  :nearly, :closed, true  => :node_limit
  :closed, :nearly, true  => :node_limit
  :open, :open, true      => :node_limit
}
