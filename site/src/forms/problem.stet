// Why a form can't be saved, in a sentence for the teacher.
pub data Problem { message: Text }

// The daybook refuses a record that names something which has been removed since the form opened.
pub const out_of_date = "Something in this form is no longer in the daybook. Cancel, and try again."
