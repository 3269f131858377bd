// Which dialog is open, if any.

pub type Kind = bulk_edit | visit_plan | palette | help | final_check

pub var current: Kind? = none

pub fn open(kind: Kind) { @current = kind }

pub fn close() { @current = none }
