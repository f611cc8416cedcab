// The goal is one whole week that reaches all three of these, with no household left out.
// `Week.meets_goal` judges a week by them.

// Of the weight that was collected, the share that came sorted.
pub const goal_sorted_percent = 70

// Of the ward's due visits, the share that ended in a collection.
pub const goal_served_percent = 90

// The same for each lane's own visits. A lane that falls short is neglected.
pub const goal_lane_served_percent = 70
