# Passing Places
Draw a shared one-track lane in the terminal, and find where its turnouts should go.
