# Payment Incident Notices

An HTTP service that turns private fault timelines into public status notices and monthly availability figures for each kind of payment.
