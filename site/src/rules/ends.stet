// The least and the greatest that a setting can be, which both its type and its slider go by.
pub data Ends { low: Int, high: Int }
