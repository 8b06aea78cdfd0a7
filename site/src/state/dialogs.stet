// Which dialog is open, if any.

pub type Dialog = finder | keys

pub var current: Dialog? = none

pub fn open(wanted: Dialog) { @current = wanted }

pub fn close() { @current = none }
