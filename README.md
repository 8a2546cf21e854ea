# Can I Read This Yet

An HTTP service that splits a passage's words into spelling patterns, and compares them with what a
student with dyslexia has been taught.
