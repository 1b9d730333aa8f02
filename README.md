# Television app certification

An HTTP service that certifies television models for a streaming app.
