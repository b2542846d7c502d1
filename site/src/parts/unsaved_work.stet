import router

// While this is drawn, the browser asks before the page is closed or reloaded.
pub view UnsavedWork() {
  live leaving = router.hold_before_leaving(true, "Leave without saving?")

  // Going to another screen loses nothing, and is the way to the backups.
  task allow_other_screens {
    run while @leaving.is_held

    @leaving.go_on()
  }
}
