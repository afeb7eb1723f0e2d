# Amendments From Edits
A terminal editor that turns direct changes to a regulation into formal amending instructions.
So far it only shows the regulation.
