"""The selectors of the controls that the scripts press. The first match is the one pressed."""
TAKE_BACK = ".masthead button:first-of-type"
START_OVER = ".masthead button:last-of-type"
LEFT_DAY = ".option.left"
RIGHT_DAY = ".option.right"
SETTLE = ".opening .ask"
ANSWER_IT = ".question .ask"
BEAD = ".citation"

# These are in a dialog.
TAKE_INSTEAD = ".instead"
CLOSE_TURN = KEEP_THEM = "dialog button"
SHAKE_THEM_OUT = "dialog button:last-of-type"
