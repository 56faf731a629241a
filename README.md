# Workspace Invitations

An HTTP service that invites people into workspaces with a limited number of places. SPEC.md says
what it's for, and NOTES.md lists its rules.
