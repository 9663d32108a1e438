P2
# a frame
128 128
255
0 0 0 0 0 0 0 0 0 0 0 0 0 0 0 0 0 0 0 0 0 0 0 0 0 0 0 0 0 0 0 0 0 0 0 0 0 0 0 0 0 0 0 0 0 0 0 0 0 0 0 0 0 0 0 0 37 42 46 48 49 48 46 42 37 32 28 26 27 34 48 69 0 0 0 0 0 0 0 0 0 0 0 0 0 0 0 0 0 0 0 0 0 0 0 0 0 0 0 0 0 0 0 0 0 0 0 0 0 0 0 0 0 0 0 0 0 0 0 0 0 0 0 0 0 0 0 0
0 0 0 0 0 0 0 0 0 0 0 0 0 0 0 0 0 0 0 0 0 0 0 0 0 0 0 0 0 0 0 0 0 0 0 0 0 0 0 0 0 0 0 0 0 0 0 0 0 0 72 96 119 140 158 172 183 191 196 199 201 200 197 191 183 172 158 140 119 96 72 50 33 26 31 52 87 133 0 0 0 0 0 0 0 0 0 0 0 0 0 0 0 0 0 0 0 0 0 0 0 0 0 0 0 0 0 0 0 0 0 0 0 0 0 0 0 0 0 0 0 0 0 0 0 0 0 0
0 0 0 0 0 0 0 0 0 0 0 0 0 0 0 0 0 0 0 0 0 0 0 0 0 0 0 0 0 0 0 0 0 0 0 0 0 0 0 0 0 0 0 0 0 0 104 141 174 200 217 227 229 227 222 216 209 202 197 194 193 194 197 202 209 216 222 228 229 226 217 199 172 139 101 64 37 26 37 71 124 179 0 0 0 0 0 0 0 0 0 0 0 0 0 0 0 0 0 0 0 0 0 0 0 0 0 0 0 0 0 0 0 0 0 0 0 0 0 0 0 0 0 0 0 0 0 0
0 0 0 0 0 0 0 0 0 0 0 0 0 0 0 0 0 0 0 0 0 0 0 0 0 0 0 0 0 0 0 0 0 0 0 0 0 0 0 0 0 0 0 141 183 213 228 228 216 196 172 147 123 102 85 72 62 55 50 47 46 47 50 55 62 72 86 103 124 148 173 197 217 228 227 210 178 133 85 45 26 38 81 143 201 0 0 0 0 0 0 0 0 0 0 0 0 0 0 0 0 0 0 0 0 0 0 0 0 0 0 0 0 0 0 0 0 0 0 0 0 0 0 0 0 0 0 0
0 0 0 0 0 0 0 0 0 0 0 0 0 0 0 0 0 0 0 0 0 0 0 0 0 0 0 0 0 0 0 0 0 0 0 0 0 0 0 0 150 197 224 228 212 181 143 106 74 50 35 27 26 29 35 43 51 57 63 66 67 66 63 57 50 43 35 29 26 27 36 52 78 111 149 186 216 229 221 188 137 80 37 27 57 119 188 228 0 0 0 0 0 0 0 0 0 0 0 0 0 0 0 0 0 0 0 0 0 0 0 0 0 0 0 0 0 0 0 0 0 0 0 0 0 0 0 0
0 0 0 0 0 0 0 0 0 0 0 0 0 0 0 0 0 0 0 0 0 0 0 0 0 0 0 0 0 0 0 0 0 0 0 0 0 0 190 224 227 202 160 112 70 41 27 28 40 61 85 110 133 154 171 184 194 201 206 208 209 208 205 201 193 183 170 152 131 107 82 58 38 27 28 45 78 122 171 211 229 217 174 111 53 26 46 110 185 228 0 0 0 0 0 0 0 0 0 0 0 0 0 0 0 0 0 0 0 0 0 0 0 0 0 0 0 0 0 0 0 0 0 0 0 0 0 0
0 0 0 0 0 0 0 0 0 0 0 0 0 0 0 0 0 0 0 0 0 0 0 0 0 0 0 0 0 0 0 0 0 0 0 0 211 229 210 163 108 60 32 26 41 71 108 145 177 202 219 227 229 227 221 214 207 201 196 193 192 193 196 201 208 215 222 227 229 227 217 199 173 139 101 64 36 26 37 72 125 180 220 227 194 129 62 26 46 115 194 229 0 0 0 0 0 0 0 0 0 0 0 0 0 0 0 0 0 0 0 0 0 0 0 0 0 0 0 0 0 0 0 0 0 0 0 0
0 0 0 0 0 0 0 0 0 0 0 0 0 0 0 0 0 0 0 0 0 0 0 0 0 0 0 0 0 0 0 0 0 0 220 226 190 130 72 34 26 47 87 134 177 209 226 229 219 201 179 154 131 111 93 79 69 61 56 53 53 54 57 62 70 81 95 113 135 158 183 205 222 229 224 203 167 121 74 38 26 44 92 156 210 229 201 133 60 26 55 134 211 225 0 0 0 0 0 0 0 0 0 0 0 0 0 0 0 0 0 0 0 0 0 0 0 0 0 0 0 0 0 0 0 0 0 0
0 0 0 0 0 0 0 0 0 0 0 0 0 0 0 0 0 0 0 0 0 0 0 0 0 0 0 0 0 0 0 0 222 223 178 110 52 26 38 79 133 183 217 229 221 196 161 125 91 64 44 32 26 26 29 34 39 44 48 51 52 51 48 44 38 33 28 26 27 34 47 69 98 133 170 203 225 228 209 168 113 61 29 33 76 143 206 229 197 122 49 27 78 168 227 202 0 0 0 0 0 0 0 0 0 0 0 0 0 0 0 0 0 0 0 0 0 0 0 0 0 0 0 0 0 0 0 0
0 0 0 0 0 0 0 0 0 0 0 0 0 0 0 0 0 0 0 0 0 0 0 0 0 0 0 0 0 0 218 225 176 104 45 26 51 105 165 211 229 219 186 141 97 60 36 26 29 41 60 81 103 123 141 156 168 176 182 185 186 185 181 175 166 154 138 120 99 77 55 37 27 27 41 69 110 156 199 226 226 195 140 78 34 30 72 145 210 228 182 97 33 40 119 207 224 149 0 0 0 0 0 0 0 0 0 0 0 0 0 0 0 0 0 0 0 0 0 0 0 0 0 0 0 0 0 0
0 0 0 0 0 0 0 0 0 0 0 0 0 0 0 0 0 0 0 0 0 0 0 0 0 0 0 0 0 228 186 110 45 26 57 119 183 223 227 197 148 95 53 29 27 42 70 104 138 169 193 211 222 228 229 229 226 223 221 219 219 219 221 224 227 229 229 227 220 207 188 161 129 94 61 36 26 35 66 115 169 213 229 208 153 84 34 31 82 161 221 219 150 62 26 77 175 229 182 0 0 0 0 0 0 0 0 0 0 0 0 0 0 0 0 0 0 0 0 0 0 0 0 0 0 0 0 0
0 0 0 0 0 0 0 0 0 0 0 0 0 0 0 0 0 0 0 0 0 0 0 0 0 0 0 228 205 130 55 26 54 121 189 226 221 179 120 66 32 27 46 83 127 168 201 221 229 226 216 200 182 163 146 131 119 110 103 99 98 100 104 111 121 134 150 168 186 204 219 228 228 216 192 155 111 68 36 26 44 89 149 204 229 210 151 77 29 39 106 189 229 192 101 31 48 141 223 204 100 0 0 0 0 0 0 0 0 0 0 0 0 0 0 0 0 0 0 0 0 0 0 0 0 0 0 0
0 0 0 0 0 0 0 0 0 0 0 0 0 0 0 0 0 0 0 0 0 0 0 0 0 0 224 162 77 28 43 109 183 226 219 171 106 51 26 36 73 123 172 209 227 227 211 185 154 123 95 71 54 41 33 28 26 26 26 26 26 26 26 26 27 29 35 44 58 77 103 132 164 195 218 229 223 196 153 101 53 27 34 77 142 203 229 204 134 59 26 61 146 218 218 140 48 32 112 210 217 120 0 0 0 0 0 0 0 0 0 0 0 0 0 0 0 0 0 0 0 0 0 0 0 0 0 0
0 0 0 0 0 0 0 0 0 0 0 0 0 0 0 0 0 0 0 0 0 0 0 0 0 201 116 41 30 85 165 221 223 175 104 47 26 45 93 151 199 226 227 205 170 128 90 58 38 27 26 32 42 55 69 82 93 102 108 112 113 111 107 100 90 78 65 51 39 29 26 29 43 68 103 144 185 217 229 217 178 121 64 29 33 79 150 212 228 185 103 37 34 104 195 229 171 70 26 89 196 224 135 0 0 0 0 0 0 0 0 0 0 0 0 0 0 0 0 0 0 0 0 0 0 0 0 0
0 0 0 0 0 0 0 0 0 0 0 0 0 0 0 0 0 0 0 0 0 0 0 228 169 77 26 53 133 207 229 189 116 51 26 47 102 165 212 229 215 178 129 83 48 29 26 38 58 85 112 138 160 179 193 204 212 217 220 221 222 221 219 215 210 201 189 174 154 129 102 75 50 32 26 35 62 105 155 200 227 223 185 124 63 27 39 96 173 224 216 148 63 26 71 167 228 194 92 26 73 184 227 144 38 0 0 0 0 0 0 0 0 0 0 0 0 0 0 0 0 0 0 0 0 0 0 0
0 0 0 0 0 0 0 0 0 0 0 0 0 0 0 0 0 0 0 0 0 0 218 137 49 29 87 175 227 211 142 66 27 41 98 166 215 229 205 157 102 56 30 27 44 75 112 149 180 204 220 228 229 226 221 214 206 200 196 193 192 193 197 202 209 216 223 228 229 226 215 196 169 133 94 58 32 26 44 85 140 194 226 222 179 112 50 26 56 129 203 229 183 94 30 49 141 221 208 109 29 63 176 229 147 38 0 0 0 0 0 0 0 0 0 0 0 0 0 0 0 0 0 0 0 0 0 0
0 0 0 0 0 0 0 0 0 0 0 0 0 0 0 0 0 0 0 0 0 203 109 33 42 122 205 228 178 96 35 31 81 154 212 229 203 148 88 43 26 37 70 114 158 195 219 229 227 215 197 176 154 134 116 102 90 82 76 73 72 74 78 84 94 107 122 141 162 184 204 221 229 225 206 172 127 80 42 26 39 82 143 199 229 214 158 85 33 34 92 175 227 206 122 41 36 119 212 217 121 32 58 174 229 144 35 0 0 0 0 0 0 0 0 0 0 0 0 0 0 0 0 0 0 0 0 0
0 0 0 0 0 0 0 0 0 0 0 0 0 0 0 0 0 0 0 0 188 87 27 60 153 222 215 142 60 26 56 129 199 229 209 153 87 40 26 46 89 141 188 218 229 222 200 170 138 106 80 58 43 34 28 26 26 26 27 28 28 28 27 26 26 26 30 37 49 67 92 124 159 192 218 229 220 190 142 88 44 26 43 93 159 213 229 194 122 52 26 64 147 218 220 145 53 29 104 205 221 128 33 58 176 228 135 31 0 0 0 0 0 0 0 0 0 0 0 0 0 0 0 0 0 0 0 0
0 0 0 0 0 0 0 0 0 0 0 0 0 0 0 0 0 0 0 175 71 26 79 176 229 196 109 38 32 90 171 223 221 170 99 44 26 48 98 155 202 227 226 203 166 125 87 56 36 27 26 33 44 57 70 83 94 103 109 113 114 112 107 100 90 78 65 51 38 28 26 33 52 84 125 169 207 228 224 192 140 81 37 27 57 119 187 227 216 154 76 28 46 123 206 226 162 64 27 95 201 222 128 32 62 183 225 121 27 0 0 0 0 0 0 0 0 0 0 0 0 0 0 0 0 0 0 0
0 0 0 0 0 0 0 0 0 0 0 0 0 0 0 0 0 0 167 62 28 95 193 229 175 83 28 48 125 202 229 196 125 57 26 42 93 156 206 229 220 186 140 93 55 32 26 33 51 74 101 126 149 168 184 195 204 210 213 215 215 214 212 207 200 191 177 159 135 107 78 51 32 26 37 66 110 161 205 228 221 183 123 63 28 36 86 158 216 226 179 98 35 35 105 194 229 172 71 26 91 200 221 123 30 72 195 218 100 26 0 0 0 0 0 0 0 0 0 0 0 0 0 0 0 0 0 0
0 0 0 0 0 0 0 0 0 0 0 0 0 0 0 0 0 163 57 30 106 203 225 157 64 26 69 155 220 221 163 85 33 32 77 144 202 229 218 179 125 75 40 26 32 55 88 124 157 185 206 220 227 229 228 225 221 216 213 211 211 212 214 218 223 227 229 228 222 207 183 150 111 73 42 26 33 63 112 167 212 229 211 160 94 41 27 61 131 201 229 196 117 43 30 93 186 229 178 74 26 93 204 218 112 27 87 209 205 76 33 0 0 0 0 0 0 0 0 0 0 0 0 0 0 0 0 0
0 0 0 0 0 0 0 0 0 0 0 0 0 0 0 0 164 55 31 113 209 222 143 52 28 88 178 228 206 131 56 26 52 118 186 225 223 183 125 70 35 26 43 77 120 162 195 218 228 228 220 206 190 173 156 142 130 121 115 111 111 113 117 125 136 151 169 189 208 223 229 224 205 171 128 82 44 26 35 72 127 185 223 226 188 123 59 26 45 109 185 228 207 131 51 27 85 181 229 178 72 26 101 211 210 95 26 109 222 183 51 51 0 0 0 0 0 0 0 0 0 0 0 0 0 0 0 0
0 0 0 0 0 0 0 0 0 0 0 0 0 0 0 170 58 31 114 211 219 134 44 32 104 194 229 188 104 38 30 80 155 214 229 197 138 76 35 26 48 90 139 184 215 229 226 211 187 159 131 106 84 67 54 45 38 34 32 31 30 31 33 36 42 52 67 88 115 147 179 207 226 228 212 176 127 77 38 26 45 93 155 208 229 207 148 77 31 35 92 172 225 214 141 56 27 82 181 229 174 66 28 115 219 197 74 30 138 229 151 32 84 0 0 0 0 0 0 0 0 0 0 0 0 0 0 0
0 0 0 0 0 0 0 0 0 0 0 0 0 0 180 65 29 110 210 218 131 41 36 115 204 227 171 84 29 42 108 184 227 217 163 95 43 26 45 91 145 193 222 229 216 188 152 116 84 58 40 30 26 26 30 35 41 46 50 53 53 52 48 43 36 30 26 27 36 55 84 121 162 199 224 228 209 167 113 61 29 31 67 128 191 227 219 167 94 37 30 81 162 222 217 146 58 26 84 184 229 165 56 34 135 227 176 52 45 172 225 110 26 130 0 0 0 0 0 0 0 0 0 0 0 0 0 0
0 0 0 0 0 0 0 0 0 0 0 0 0 0 77 26 101 206 220 132 41 38 121 209 224 159 70 26 55 132 204 229 197 129 63 28 36 79 138 191 223 228 208 171 128 87 55 34 26 28 38 53 70 88 104 119 130 139 146 149 150 147 142 132 117 98 77 56 38 27 27 42 72 114 161 202 226 225 196 145 87 41 26 50 106 173 221 225 180 107 43 27 73 156 220 219 146 57 27 91 192 227 150 44 44 160 229 146 33 72 204 204 67 42 0 0 0 0 0 0 0 0 0 0 0 0 0 0
0 0 0 0 0 0 0 0 0 0 0 0 0 96 26 87 198 224 139 43 37 122 211 222 150 61 26 67 151 217 225 175 100 41 26 57 117 178 219 229 208 166 117 72 41 27 28 43 66 94 121 147 169 186 199 209 215 220 222 223 224 223 220 214 205 190 170 143 112 79 50 31 26 41 74 122 172 213 229 215 171 111 56 27 38 89 158 214 228 190 117 48 26 70 153 220 218 142 52 29 102 203 222 129 32 64 188 222 109 26 113 226 163 34 84 0 0 0 0 0 0 0 0 0 0 0 0 0
0 0 0 0 0 0 0 0 0 0 0 0 120 29 69 184 228 152 49 34 117 210 222 147 57 26 77 164 223 218 155 78 30 35 84 151 206 229 215 173 119 70 37 26 35 59 93 129 162 189 209 222 228 229 228 224 219 215 212 210 209 211 216 222 227 229 227 216 196 167 130 89 54 30 27 47 89 143 193 225 225 191 132 71 31 32 76 145 208 229 196 122 50 26 70 155 222 215 133 45 34 119 215 211 102 26 94 213 199 69 36 162 226 108 27 144 0 0 0 0 0 0 0 0 0 0 0 0
0 0 0 0 0 0 0 0 0 0 0 151 39 51 164 229 168 59 29 107 205 224 150 56 27 81 171 227 211 139 63 26 47 109 178 222 226 191 135 79 39 26 37 68 109 151 186 212 226 229 225 214 200 184 169 155 144 135 129 126 126 130 140 153 171 190 208 223 229 225 206 173 130 85 47 27 32 64 116 173 216 229 204 149 84 36 28 67 137 203 229 199 124 51 26 73 161 225 209 120 37 43 141 225 191 72 30 134 228 160 37 71 207 196 54 56 203 0 0 0 0 0 0 0 0 0 0 0
0 0 0 0 0 0 0 0 0 0 0 61 34 137 226 188 76 26 92 196 227 157 60 27 82 174 228 206 129 53 26 59 130 197 229 214 163 101 50 26 34 66 112 159 197 221 229 224 208 185 160 135 113 93 78 66 57 51 47 45 45 49 56 67 84 106 133 163 192 216 229 225 204 166 117 69 35 26 47 95 154 206 229 213 162 95 41 27 62 131 200 229 199 123 48 27 79 170 228 199 103 29 59 167 229 160 44 51 178 224 108 26 126 229 138 26 120 0 0 0 0 0 0 0 0 0 0 0
0 0 0 0 0 0 0 0 0 0 94 26 103 214 209 100 26 74 182 229 169 68 26 77 171 228 204 124 48 27 70 145 209 229 199 138 74 33 28 54 102 154 197 223 229 217 193 161 128 98 72 53 39 31 27 26 26 27 28 29 29 27 26 26 29 39 56 81 114 151 188 216 229 222 192 145 92 47 26 37 79 139 196 228 219 171 102 44 26 59 130 200 229 196 118 44 29 90 183 229 183 81 26 83 195 222 119 27 91 215 193 57 48 186 213 71 44 191 0 0 0 0 0 0 0 0 0 0
0 0 0 0 0 0 0 0 0 137 32 68 189 224 131 34 54 161 229 185 82 26 68 164 227 206 124 46 28 76 155 216 227 185 117 56 27 37 79 135 187 220 229 216 186 148 109 75 50 33 26 26 32 40 50 60 70 77 82 85 82 76 65 53 40 30 26 30 46 74 112 155 195 223 229 210 168 113 61 29 31 67 126 187 225 222 176 107 46 26 59 131 202 229 191 109 38 34 105 197 228 161 58 30 117 219 198 74 32 145 229 137 27 103 226 154 28 110 229 0 0 0 0 0 0 0 0 0
0 0 0 0 0 0 0 0 0 57 39 152 229 166 52 36 132 222 203 102 29 56 151 223 211 130 48 28 78 160 220 224 174 102 44 26 50 103 163 209 229 221 190 148 103 66 40 27 27 36 51 70 90 109 126 141 152 160 166 168 164 156 144 126 104 80 57 37 26 29 47 80 125 172 210 229 220 185 130 74 34 27 58 117 181 223 224 179 109 47 26 61 136 207 228 182 96 32 42 126 212 219 132 38 47 158 229 155 37 65 198 209 73 38 174 218 78 42 190 0 0 0 0 0 0 0 0 0
0 0 0 0 0 0 0 0 102 26 105 217 201 84 26 99 206 219 128 37 42 133 217 218 141 54 27 75 160 221 222 167 92 38 28 63 124 184 222 228 204 161 111 68 39 26 30 46 70 97 125 150 171 188 201 210 216 220 223 223 221 218 210 198 180 157 127 95 63 38 26 32 57 99 149 196 225 226 197 144 84 39 26 53 111 177 222 224 179 108 45 27 66 144 213 226 170 81 27 57 151 225 201 97 26 80 199 217 98 26 124 228 151 30 95 224 156 28 114 229 0 0 0 0 0 0 0 0
0 0 0 0 0 0 0 0 38 59 184 225 127 31 64 178 229 159 54 31 109 204 225 157 64 26 68 154 219 222 166 88 34 30 73 139 198 228 221 185 133 82 44 27 30 49 79 113 147 176 198 214 224 228 229 228 226 223 221 221 222 226 229 229 226 215 196 168 132 93 58 33 26 42 79 130 182 219 229 205 154 93 43 26 50 108 176 222 224 177 103 41 28 74 155 219 220 152 63 26 78 179 229 171 61 31 128 226 174 47 54 190 214 78 37 175 216 72 48 200 0 0 0 0 0 0 0 0
0 0 0 0 0 0 0 81 29 132 227 175 56 36 138 226 192 82 26 81 184 229 177 80 26 57 143 215 224 169 89 34 32 79 148 206 229 213 167 110 60 31 27 44 77 116 155 187 211 225 229 227 220 210 199 189 179 171 167 167 172 181 193 206 219 228 229 220 198 165 123 80 44 26 33 64 114 169 213 229 211 161 98 45 26 49 108 177 223 222 172 96 37 31 86 170 226 210 130 45 32 108 206 221 130 33 60 182 223 110 26 118 228 151 29 102 227 144 26 133 227 0 0 0 0 0 0 0
0 0 0 0 0 0 0 32 74 200 215 101 26 91 204 218 121 32 53 155 227 198 103 31 45 126 207 227 177 95 35 31 81 153 210 229 205 153 93 47 26 34 63 105 150 187 214 227 229 221 206 187 168 149 132 118 107 98 94 94 100 110 125 145 168 191 212 226 229 217 189 148 101 58 30 28 53 102 160 208 229 214 166 101 47 26 50 110 180 225 220 164 86 32 37 102 186 229 194 103 31 49 145 225 195 82 26 113 223 180 49 54 192 210 70 43 188 206 55 65 217 0 0 0 0 0 0 0
0 0 0 0 0 0 74 33 145 229 158 42 49 163 229 165 55 32 118 213 218 132 44 33 104 194 229 189 106 39 29 77 152 211 229 201 143 82 39 26 43 83 131 176 209 227 228 217 196 171 144 119 97 79 65 54 47 42 39 40 43 50 61 77 99 126 157 188 214 228 226 206 168 119 71 36 26 46 93 152 204 229 216 167 102 46 26 52 115 186 227 215 152 74 27 46 122 204 228 169 73 26 79 185 228 149 40 52 178 224 108 26 127 229 137 26 122 229 117 28 165 214 0 0 0 0 0 0
0 0 0 0 0 0 31 79 206 209 89 26 108 216 206 96 26 77 185 229 167 66 26 79 173 228 203 123 48 27 69 145 209 229 200 139 76 34 27 52 99 151 194 222 229 219 196 166 133 103 77 57 43 33 28 26 26 26 27 26 26 26 27 33 45 64 91 125 162 196 221 229 217 183 134 82 41 26 42 87 148 202 229 216 166 99 44 26 57 124 194 229 207 137 60 26 62 147 219 217 137 46 34 122 218 206 91 26 113 224 173 42 64 204 197 53 61 209 181 35 100 229 0 0 0 0 0 0
0 0 0 0 0 78 32 145 229 154 39 55 174 228 149 43 42 142 225 200 100 29 53 144 219 218 145 61 26 58 133 203 229 203 141 75 33 28 59 110 164 206 228 226 206 173 136 100 70 48 34 27 26 29 35 41 48 53 56 56 51 44 36 29 26 29 41 64 97 137 178 212 229 223 193 145 91 46 26 39 84 146 201 229 215 163 95 40 27 64 135 203 229 195 118 45 28 84 175 229 195 98 28 63 172 229 155 41 56 186 218 92 29 149 228 108 28 157 222 78 47 204 177 0 0 0 0 0
0 0 0 0 0 35 72 202 211 89 26 112 219 200 85 26 92 200 224 143 47 33 109 201 228 172 82 28 45 116 192 229 209 148 78 33 29 62 117 173 213 229 220 192 152 111 75 48 32 26 28 37 49 63 77 89 100 108 113 111 105 94 80 63 46 33 26 29 46 76 117 162 202 226 227 201 153 97 49 26 38 84 146 203 229 212 157 87 36 29 74 149 213 227 179 95 33 39 114 202 227 159 59 29 111 215 206 87 27 129 229 153 31 89 221 168 33 96 227 137 26 153 219 0 0 0 0 0
0 0 0 0 95 27 131 228 162 42 52 173 228 145 39 47 153 228 188 83 26 71 169 228 199 111 38 33 94 176 226 217 159 87 36 28 60 118 176 217 229 215 180 135 92 57 35 26 29 41 58 79 99 118 135 149 160 168 172 171 165 155 139 119 96 71 48 31 26 35 61 100 148 193 223 228 205 158 100 50 26 39 85 150 206 229 208 148 78 31 34 88 166 222 220 156 71 26 59 150 223 208 112 31 58 171 229 145 33 73 205 202 65 44 184 212 68 49 199 190 39 95 229 114 0 0 0 0
0 0 0 0 47 55 187 220 103 26 103 216 203 87 26 95 203 221 133 40 39 127 214 221 147 59 26 69 152 217 225 176 101 43 26 55 113 174 217 229 211 172 124 79 46 28 27 38 58 83 110 135 157 175 189 199 207 212 214 214 211 204 193 177 155 127 97 66 41 27 29 50 88 137 185 220 229 208 160 101 50 26 40 90 156 211 229 201 136 66 27 43 107 185 228 205 127 47 29 92 188 229 169 63 29 116 219 195 68 36 159 228 116 26 131 229 120 26 151 223 77 49 208 168 0 0 0 0
0 0 0 0 26 104 222 182 54 42 159 229 155 43 44 151 228 186 78 26 80 181 229 185 92 29 45 121 200 229 195 122 54 26 47 103 168 215 229 211 169 118 71 39 26 30 49 76 107 137 164 186 203 215 222 226 229 229 229 229 229 228 224 217 203 182 154 120 84 52 31 26 43 80 130 181 218 229 208 160 99 48 26 44 97 164 216 228 191 121 53 26 56 130 205 229 182 94 30 47 136 219 211 113 29 65 184 224 117 26 106 224 168 36 80 218 172 33 99 228 128 27 167 209 0 0 0 0
0 0 0 76 35 157 228 131 28 81 204 214 102 26 85 198 223 136 40 40 131 217 216 135 49 29 86 173 226 213 147 71 28 37 89 156 209 229 213 171 117 69 37 26 34 59 91 126 159 186 206 220 227 229 229 226 222 219 217 216 219 223 227 229 228 219 201 174 139 99 62 35 26 39 75 125 178 217 229 207 157 95 44 26 49 107 175 222 224 177 102 41 28 76 158 221 219 148 60 26 83 183 229 165 56 34 136 228 166 41 61 197 208 69 43 185 210 62 56 209 176 30 118 228 85 0 0 0
0 0 0 40 67 201 209 82 29 131 227 177 57 35 135 225 195 86 26 76 180 229 182 86 27 52 135 211 227 177 97 38 29 71 138 199 228 218 177 122 70 36 26 37 65 102 140 174 201 218 228 229 226 219 211 202 194 187 183 182 186 194 204 215 224 229 227 214 189 154 112 70 39 26 37 72 124 179 218 229 204 151 88 39 26 57 120 188 227 216 158 81 30 38 104 187 229 196 107 33 44 135 220 206 99 26 88 209 205 75 33 156 227 113 26 141 228 104 31 172 211 55 74 225 131 0 0 0
0 0 0 26 111 225 172 45 52 177 226 131 31 64 180 228 152 48 35 122 214 218 137 48 29 92 180 228 205 131 57 26 51 115 183 224 224 188 132 77 39 26 37 68 108 149 184 210 225 229 226 217 204 190 176 163 153 145 139 138 142 150 163 180 197 214 226 229 221 199 164 121 76 41 26 36 72 126 181 220 228 199 142 78 34 29 69 137 202 229 203 134 59 26 57 138 213 224 157 64 26 86 191 227 146 40 51 174 226 117 26 112 227 157 31 97 226 148 26 129 228 91 42 202 173 0 0 0
0 0 81 33 156 228 127 27 89 211 206 86 26 105 213 211 107 28 62 166 229 190 92 28 51 136 213 225 169 87 32 34 87 159 214 229 202 148 89 44 26 35 66 108 152 189 215 228 229 220 206 188 169 150 134 120 109 101 96 94 97 105 117 135 156 179 202 220 229 225 206 171 126 79 42 26 37 75 131 187 223 226 191 130 67 29 35 85 157 215 227 183 105 39 30 88 176 228 199 107 32 49 149 227 187 70 30 134 228 159 36 73 209 193 51 60 207 186 39 89 227 132 27 169 206 41 0 0
0 0 48 58 194 213 86 28 131 228 172 52 39 147 228 180 69 27 99 201 225 152 57 27 85 176 228 205 128 53 26 58 128 195 228 216 168 106 54 28 31 60 103 149 189 216 228 227 215 196 174 150 128 109 93 81 71 65 61 59 60 66 76 91 111 135 163 191 214 228 227 209 174 128 79 41 26 39 81 138 194 226 222 180 115 54 26 45 106 179 226 217 154 74 27 50 130 211 224 153 56 29 106 209 215 107 26 95 216 193 59 44 180 218 82 37 177 213 64 56 211 170 28 131 224 68 0 0
0 0 29 92 219 185 53 45 170 228 134 31 66 184 227 143 41 42 139 222 207 112 34 41 123 206 227 174 90 32 35 91 166 219 227 191 130 70 33 27 50 93 142 185 215 229 227 212 190 164 137 112 91 74 60 51 44 40 37 36 36 39 45 56 71 92 119 150 182 209 226 228 210 174 126 76 39 26 44 89 149 203 229 215 164 96 41 27 62 133 202 229 196 118 45 29 86 177 229 191 92 27 68 179 228 145 36 63 192 216 90 29 146 229 117 26 143 227 96 35 185 199 41 96 229 100 0 0
0 0 26 128 229 151 33 72 200 214 97 26 99 210 212 107 28 67 174 229 179 78 26 66 159 224 213 139 59 26 56 127 197 229 212 159 94 45 26 40 78 128 176 210 228 227 212 188 158 129 101 78 60 47 38 32 29 27 26 26 26 27 29 34 43 58 79 108 141 176 207 226 228 209 171 121 71 35 26 51 102 163 213 229 203 143 75 31 34 87 163 221 222 163 78 27 51 137 216 217 132 40 42 144 227 178 55 41 163 228 123 26 113 228 150 28 110 229 128 26 156 219 63 67 223 133 0 0
0 80 35 162 227 117 26 104 220 191 67 32 132 225 189 75 26 97 201 224 147 51 29 96 189 229 190 106 38 31 83 160 217 227 189 126 65 30 30 61 110 161 202 225 229 215 190 158 126 96 71 53 40 31 27 26 26 26 27 28 28 27 26 26 28 35 49 71 101 137 174 206 226 227 206 165 112 62 30 29 61 118 180 222 225 186 118 54 26 51 120 195 229 199 118 43 31 97 191 229 168 63 28 111 216 203 80 29 133 229 153 32 83 217 178 39 81 221 158 27 125 228 89 45 208 162 26 0
0 54 52 190 214 86 29 135 229 164 45 47 163 229 161 51 35 128 219 210 116 35 42 127 210 225 163 77 28 45 113 187 228 216 163 96 44 26 43 86 140 188 219 229 220 196 163 129 96 69 49 36 28 26 26 29 32 35 37 38 38 37 33 29 26 26 31 45 67 99 136 176 209 228 225 200 155 100 52 27 35 77 139 198 228 215 161 89 36 30 80 159 220 221 157 70 26 65 160 227 196 92 26 81 198 219 106 26 105 222 179 46 60 201 200 55 58 207 183 36 98 229 116 32 189 186 29 0
0 37 75 210 196 62 40 163 228 136 31 68 188 225 133 35 51 156 228 191 89 27 61 155 223 213 136 55 26 64 140 207 229 199 136 71 31 29 61 113 167 208 228 226 205 173 137 102 72 49 35 27 26 28 33 38 44 49 52 54 54 52 48 41 34 28 26 30 43 67 100 140 181 213 229 222 190 140 85 41 26 46 98 163 214 229 196 129 60 26 49 120 198 229 190 103 33 42 127 215 216 121 32 59 177 227 131 29 82 210 199 63 44 181 215 75 42 189 202 49 76 224 140 26 168 204 39 0
0 28 98 222 175 44 56 186 221 110 26 91 207 214 108 27 70 179 229 169 66 26 82 178 229 196 111 39 31 85 165 220 224 179 111 52 26 39 82 138 188 220 229 216 187 150 112 79 53 36 27 26 29 36 44 53 60 67 71 73 72 70 65 58 48 38 29 26 30 44 70 106 148 189 219 229 215 176 122 67 32 29 64 125 188 226 219 166 92 36 31 86 168 225 213 135 50 29 98 197 226 147 44 44 156 229 154 37 63 194 213 82 33 161 224 95 32 170 215 65 58 214 161 26 147 217 51 0
0 26 121 228 153 33 75 204 210 88 26 113 219 200 86 26 90 198 225 147 50 31 103 196 229 178 89 30 40 107 185 227 215 159 89 39 26 52 103 159 204 227 226 204 169 129 91 61 40 28 26 29 37 47 58 69 78 85 90 92 91 88 83 75 64 52 39 29 26 31 48 77 116 160 200 225 227 203 156 99 49 26 40 90 157 212 229 195 125 55 26 58 137 211 226 164 71 26 73 176 229 169 57 34 137 228 172 48 49 179 222 100 27 142 229 114 27 152 223 81 45 202 179 29 128 224 65 0
0 28 142 229 133 27 93 216 196 70 31 133 226 184 68 28 109 211 217 127 39 39 123 210 224 160 72 26 52 126 200 229 203 140 72 31 30 66 122 177 215 229 219 190 151 110 74 48 32 26 28 36 47 60 73 85 95 102 107 110 109 106 100 92 81 67 52 38 28 26 34 55 89 131 176 212 229 220 185 131 74 34 28 62 125 190 227 215 156 80 30 40 108 192 229 187 94 28 56 156 228 185 71 29 120 223 186 60 39 164 227 116 26 126 229 130 26 136 228 96 37 191 192 35 112 228 79 0
87 33 159 227 115 26 110 223 182 57 38 150 229 169 55 34 126 219 208 110 31 49 140 218 218 144 59 26 64 143 210 228 191 123 59 27 37 80 138 191 223 229 211 176 134 94 61 39 27 26 32 44 58 73 87 100 110 118 123 125 125 121 115 107 95 82 66 49 35 27 27 40 67 106 151 193 223 228 206 159 100 49 26 43 96 165 218 226 182 105 41 29 84 171 227 204 115 35 43 139 224 197 83 26 106 217 197 71 33 150 229 130 26 112 228 144 26 123 229 109 31 179 202 41 99 229 91 52
74 39 173 222 101 26 125 227 169 47 46 164 229 156 46 40 141 225 199 96 28 58 154 224 210 130 49 27 75 156 218 225 180 109 49 26 44 93 152 201 227 226 202 164 121 82 52 33 26 28 38 52 68 84 99 112 123 131 136 138 138 134 128 119 107 93 77 60 43 31 112 32 52 85 128 174 211 229 220 182 125 68 31 31 73 140 204 229 201 129 55 26 66 152 221 215 132 43 36 126 219 205 94 26 95 211 205 80 30 139 229 141 28 102 226 154 28 112 229 120 28 170 209 47 89 229 101 46
64 46 183 217 89 29 137 229 158 40 54 175 228 144 39 47 152 228 190 86 26 67 165 227 203 118 42 30 85 167 222 222 170 99 43 26 50 103 162 208 229 222 194 154 111 73 45 30 26 31 43 59 77 94 109 123 133 141 146 148 147 144 138 129 117 103 86 69 51 36 27 27 41 70 110 156 198 225 227 199 147 87 40 26 56 119 188 228 213 149 69 26 53 136 214 221 145 50 32 117 215 210 102 26 87 206 210 88 28 131 229 149 30 94 223 162 30 104 229 127 27 163 213 52 82 228 108 41
57 52 191 213 81 31 146 229 150 36 61 183 226 135 35 52 161 229 183 78 26 74 172 229 197 110 38 33 93 174 225 218 163 91 39 27 56 111 169 212 229 219 188 146 103 66 41 28 26 34 48 65 83 101 117 130 141 148 153 155 154 151 145 136 124 110 93 74 56 40 29 26 35 59 96 141 186 219 229 210 164 103 50 26 44 102 173 223 221 164 82 29 45 123 207 225 154 55 30 111 212 213 107 27 82 203 213 93 27 126 228 154 31 89 221 167 32 99 228 133 26 158 216 56 78 228 113 39
52 56 196 209 75 34 152 229 143 33 65 188 224 129 33 57 166 229 178 73 26 79 178 229 193 104 35 35 98 179 227 216 157 86 36 28 60 116 174 215 229 217 184 141 98 62 38 27 27 36 51 69 88 105 121 135 145 153 157 159 159 155 149 140 128 114 97 78 59 42 30 26 32 53 87 131 177 213 229 217 175 116 59 27 38 90 162 218 225 174 92 32 40 116 203 226 157 57 29 108 210 215 110 27 80 201 215 95 26 123 228 156 32 87 220 169 33 97 227 135 26 156 217 57 76 227 115 38
50 59 199 207 72 35 155 229 140 32 68 190 223 126 32 59 169 229 175 70 26 82 180 229 191 102 34 36 101 182 227 214 155 84 35 28 62 118 176 216 229 216 182 139 96 61 37 26 27 37 52 70 89 107 123 136 147 154 159 161 160 157 151 142 130 115 98 79 60 43 30 26 31 50 83 125 171 209 229 220 183 125 66 29 34 82 154 214 227 179 97 33 38 114 203 226 157 58 29 108 210 215 110 27 80 201 215 95 26 123 228 156 32 87 220 169 32 97 228 134 26 157 216 57 77 227 114 38
49 59 199 206 72 35 156 229 139 32 69 191 223 126 32 59 169 229 175 70 26 82 180 229 191 102 34 36 101 181 227 214 155 84 35 28 61 118 176 216 229 216 183 140 97 61 38 27 27 36 51 70 88 106 122 135 146 153 158 160 159 156 149 140 129 114 97 78 59 42 30 26 32 51 83 125 170 208 228 221 185 128 68 30 33 79 152 213 227 180 97 33 39 116 204 226 155 56 30 110 212 213 107 27 82 203 213 93 27 126 228 153 31 90 222 166 31 101 228 131 26 160 215 54 80 228 110 40
50 58 198 207 73 34 154 229 142 33 67 189 224 128 32 57 167 229 177 72 26 80 178 229 193 104 35 35 98 179 226 216 158 87 36 27 59 115 173 214 229 218 186 143 100 64 39 27 26 35 49 66 85 103 118 131 142 149 154 156 155 152 145 136 124 110 93 74 56 40 29 26 34 54 87 129 174 210 229 220 183 126 67 30 33 81 154 215 226 176 92 31 42 121 208 224 150 52 31 116 215 210 102 26 88 206 210 87 28 132 229 147 29 95 224 160 29 106 229 125 27 166 211 50 85 229 104 44
53 55 194 210 78 33 149 229 146 35 63 185 225 133 34 54 162 229 182 77 26 75 173 229 197 110 38 33 93 174 225 219 164 92 39 26 55 109 167 211 229 220 191 149 106 69 43 29 26 32 45 61 79 96 112 125 135 143 147 149 148 145 139 129 117 103 86 68 51 36 27 26 37 59 94 137 180 215 229 217 177 119 61 28 36 88 162 219 224 169 85 29 46 129 212 221 142 47 35 124 219 205 94 26 95 212 205 79 30 141 229 139 27 104 226 151 27 115 229 116 29 174 206 44 94 229 95 49
59 49 188 214 84 30 141 229 154 38 57 178 227 141 38 48 154 228 188 84 26 68 165 227 203 118 42 30 85 166 222 222 172 100 44 26 49 100 159 206 228 224 197 158 115 77 48 31 26 29 40 55 71 87 102 115 125 133 138 140 139 135 129 120 108 93 77 60 45 32 26 28 42 67 104 147 189 220 229 212 168 108 53 26 42 98 171 223 220 159 75 27 53 140 218 216 131 40 40 135 223 197 84 26 106 217 197 70 34 152 229 127 26 115 229 140 26 127 229 104 33 184 198 38 105 229 84 58
67 43 180 219 94 27 131 228 164 44 50 168 229 152 44 42 144 225 197 94 27 59 155 224 210 130 49 27 75 155 217 226 182 112 51 26 42 89 148 197 225 227 206 169 127 88 56 36 26 27 34 47 61 76 91 103 113 121 125 127 126 123 116 107 95 82 66 51 38 28 26 32 49 78 117 159 199 224 228 204 155 95 45 26 50 111 183 227 214 146 64 26 63 153 223 209 117 34 48 149 227 187 71 28 120 223 186 59 40 166 226 113 26 130 229 125 26 142 227 90 40 196 186 32 120 227 71 69
78 37 168 224 107 26 117 225 176 52 42 156 229 165 52 35 130 221 206 108 31 50 141 219 218 144 59 26 63 141 209 229 193 126 62 28 35 76 133 186 220 229 214 182 142 102 68 43 30 26 29 38 51 64 77 89 98 106 110 112 111 107 101 92 81 68 55 42 32 26 27 39 60 93 132 174 209 228 223 192 139 81 37 27 61 127 196 229 204 130 52 27 77 169 228 198 101 29 59 165 229 172 58 34 137 228 171 47 50 181 221 96 28 147 228 108 28 158 221 74 50 208 171 27 138 221 57 85
92 30 153 228 123 26 102 220 190 64 34 140 228 180 64 29 113 213 216 124 37 40 124 210 224 160 72 26 51 124 198 229 205 143 76 33 29 62 116 171 212 229 222 196 159 119 83 55 36 27 26 31 40 51 62 73 82 88 93 94 94 90 84 76 66 54 43 33 27 26 33 49 75 111 151 190 219 229 215 176 121 65 30 32 77 146 209 229 190 110 41 31 94 186 229 182 82 26 75 182 229 154 45 43 157 229 152 36 65 197 211 78 35 166 223 89 35 177 211 58 65 219 152 26 158 211 44 104
111 26 134 229 142 29 84 210 204 80 28 120 222 195 80 26 95 201 224 144 48 32 105 197 229 178 90 31 39 105 182 227 217 163 94 42 26 48 96 152 199 225 228 210 178 139 102 70 47 32 26 26 31 39 48 56 64 70 74 75 75 71 66 59 50 41 33 27 26 30 43 64 95 132 171 205 226 227 202 156 99 49 26 42 97 167 220 224 171 89 31 40 116 202 227 163 64 27 95 200 223 132 34 58 177 227 130 29 84 212 196 59 47 186 212 69 47 196 196 43 85 227 129 28 179 195 33 127
132 26 112 227 163 38 65 195 217 100 26 99 212 210 101 26 75 184 229 165 64 26 84 179 229 196 111 40 30 83 162 219 225 183 116 56 27 36 75 129 181 216 229 221 196 162 125 91 63 43 31 26 26 30 35 42 47 52 55 57 56 53 49 43 37 31 27 26 29 40 58 85 118 156 192 219 229 218 184 132 77 36 27 58 121 189 228 213 148 68 26 56 141 217 219 138 46 34 119 215 211 106 27 78 198 218 105 26 108 223 175 43 65 205 195 50 65 213 175 32 109 229 103 38 200 174 26 153
156 31 89 218 185 52 48 175 226 125 28 76 195 222 126 33 55 161 229 187 85 26 63 156 224 213 137 56 26 62 137 205 229 202 141 76 34 27 55 104 157 200 225 228 213 185 151 116 85 61 43 32 27 26 27 30 34 37 39 40 40 38 35 31 28 26 26 30 40 57 80 111 145 181 210 228 226 203 160 105 55 27 35 80 148 208 229 195 120 48 27 78 167 227 203 110 33 48 147 226 192 80 26 105 215 202 78 29 137 229 148 30 89 220 171 35 90 225 148 26 138 225 76 55 217 146 27 180
0 43 65 202 205 73 34 149 229 152 38 54 172 229 153 46 38 134 221 207 112 33 44 128 211 225 164 78 28 43 109 184 226 219 169 103 49 26 38 77 129 178 213 229 225 206 178 145 113 85 62 46 35 29 26 26 26 27 28 29 29 28 26 26 26 28 34 43 59 81 108 140 174 203 224 229 214 180 130 77 37 26 52 109 176 223 222 170 90 33 37 106 193 229 179 81 26 71 176 229 166 55 34 135 227 178 54 43 167 227 117 26 120 229 141 26 120 229 116 29 168 211 52 80 228 115 37 0
0 63 44 179 221 100 26 119 225 180 57 37 143 228 181 68 28 104 205 223 143 49 30 98 190 229 191 107 39 30 80 155 214 228 195 134 72 33 27 53 98 148 192 220 229 222 202 175 145 115 90 69 53 42 34 30 27 26 26 26 26 26 27 29 33 40 51 66 86 112 141 171 200 221 229 221 193 149 98 52 27 35 77 142 202 229 205 138 62 26 57 140 215 221 148 55 29 101 202 223 133 36 53 168 229 146 35 66 195 214 85 31 153 227 107 28 154 224 83 42 197 187 33 113 228 82 57 0
0 92 30 148 229 133 28 87 210 205 84 27 110 216 206 98 26 73 180 229 175 75 26 68 160 224 213 141 61 26 53 122 192 228 216 167 104 51 27 34 67 114 162 200 223 229 221 202 177 150 123 100 80 65 53 45 40 36 34 34 34 36 39 44 52 63 78 97 120 147 174 200 220 229 224 201 162 114 66 33 27 55 111 176 222 224 178 102 39 30 87 174 228 202 112 34 44 137 222 204 97 26 82 198 219 109 26 98 218 189 55 49 187 213 73 42 187 205 54 68 219 154 26 150 216 52 89 0
0 127 26 112 226 168 42 57 184 223 119 28 76 193 224 133 37 46 146 224 203 108 33 43 124 206 227 176 92 34 33 86 160 215 228 198 140 80 38 26 42 79 125 170 204 224 229 222 206 184 160 137 116 98 84 73 64 59 56 55 56 58 64 71 82 96 114 135 158 182 204 221 229 225 205 170 125 77 40 26 41 87 150 206 229 206 141 67 26 49 125 204 228 170 75 26 72 175 229 173 63 30 119 221 195 73 31 137 229 153 33 79 214 185 44 70 214 174 32 104 229 114 32 187 190 32 128 0
0 164 35 76 209 200 68 35 149 229 157 43 47 160 229 171 61 29 107 206 223 147 54 28 86 176 228 206 131 56 26 54 121 189 227 221 178 118 64 32 27 48 87 131 172 204 223 229 225 212 195 175 156 138 123 110 100 94 90 88 89 93 100 109 121 137 154 174 194 211 224 229 223 204 172 130 85 47 27 34 70 127 187 225 222 173 100 39 29 81 165 225 211 130 45 33 111 207 221 132 37 50 161 229 159 43 52 177 224 111 26 120 228 146 28 109 229 133 26 147 223 74 55 215 152 26 170 0
0 199 60 46 178 222 106 26 108 220 194 72 29 118 219 204 97 27 69 173 229 186 89 28 52 136 212 226 172 91 34 32 80 151 208 229 210 160 102 54 28 29 52 89 131 170 200 220 229 228 220 208 194 179 165 153 143 136 132 131 132 136 143 152 164 178 193 207 220 228 229 220 200 169 130 87 50 28 30 59 111 170 216 228 197 131 61 26 50 124 202 229 179 86 27 58 155 227 195 88 26 85 199 220 114 27 88 211 201 70 37 164 225 101 29 154 225 89 38 188 198 42 93 229 107 39 206 0
0 0 98 28 136 229 150 34 67 193 220 114 27 76 191 226 142 42 39 129 217 216 133 46 30 92 180 228 207 135 61 26 46 106 174 220 228 199 147 92 48 27 30 52 87 125 162 192 213 225 229 227 221 212 203 194 186 180 176 175 176 180 185 193 202 212 221 227 229 225 213 192 161 124 84 50 29 28 53 100 157 207 229 211 156 85 33 32 88 170 225 212 134 49 30 98 196 227 153 50 35 132 224 190 70 31 135 228 161 38 68 204 201 59 51 196 200 50 70 219 157 26 141 222 63 73 0 0
0 0 144 29 90 216 192 62 37 151 229 161 46 42 149 228 186 77 26 83 185 229 178 83 27 53 134 210 227 181 103 41 27 63 127 190 225 224 191 139 87 47 27 29 48 79 114 149 178 201 217 226 229 229 226 222 218 214 212 211 212 214 218 222 226 229 229 226 217 201 178 147 112 77 46 28 28 51 94 149 199 228 220 174 106 46 26 61 137 209 227 175 85 27 55 148 224 204 103 28 67 180 228 144 37 58 183 223 111 26 115 227 158 31 92 224 156 28 118 229 106 34 188 191 33 121 0 0
0 0 190 53 50 182 222 107 26 101 216 202 85 26 99 207 218 125 35 45 138 220 214 132 48 29 85 171 225 216 153 78 31 33 78 143 200 228 221 186 137 87 49 28 27 42 67 98 129 158 182 200 213 222 226 229 229 229 229 229 229 229 229 229 226 222 213 200 181 157 128 96 65 40 26 30 53 95 146 195 226 224 186 123 60 26 44 108 186 229 204 124 44 31 100 195 228 160 57 30 116 217 206 92 26 105 218 193 63 39 167 225 104 27 145 228 103 31 170 213 59 67 221 142 27 173 0 0
0 0 221 97 27 132 229 159 40 56 179 227 137 35 54 165 229 176 70 26 86 186 229 183 90 29 44 119 197 229 199 130 61 27 40 90 154 205 229 220 187 140 92 54 32 26 34 52 77 104 130 154 173 188 200 208 214 217 219 220 219 217 214 208 200 188 172 153 129 102 75 50 32 26 34 59 100 149 195 225 226 193 135 71 30 34 86 163 221 221 158 71 26 62 155 225 203 105 29 61 171 229 160 47 44 160 229 142 31 80 211 195 55 52 196 202 54 63 213 171 29 120 228 86 50 215 0 0
0 0 0 152 32 79 208 205 80 29 125 224 188 71 28 110 212 216 122 35 44 133 216 219 145 59 26 67 148 214 227 183 111 49 26 46 98 158 207 229 222 192 148 103 65 39 27 27 38 55 76 97 118 136 151 163 171 178 181 182 181 177 171 162 150 135 116 96 74 53 36 27 28 42 71 111 157 200 226 226 195 140 78 34 29 71 144 209 228 184 100 34 38 115 204 225 154 54 31 114 214 211 102 26 89 208 208 84 29 137 229 141 28 103 226 151 27 117 229 113 30 178 203 41 100 0 0 0
0 0 0 201 66 38 160 229 136 31 70 192 223 126 32 58 167 229 179 74 26 76 174 229 197 111 39 32 90 170 223 221 169 98 43 26 49 100 158 204 228 225 200 162 120 82 52 34 26 27 36 48 63 78 91 103 113 120 124 125 124 119 112 102 90 76 61 47 34 27 26 36 56 88 128 171 207 228 224 193 140 81 36 27 62 129 198 229 201 125 49 27 82 175 229 192 93 27 66 174 229 162 50 39 150 229 158 39 61 194 213 81 34 164 223 90 35 177 211 57 66 220 149 26 161 0 0 0
0 0 0 228 123 26 100 219 192 67 32 135 226 184 69 28 106 208 220 133 42 35 114 203 227 171 83 29 42 110 186 228 215 160 91 41 26 48 96 152 198 225 228 211 180 143 106 74 50 35 27 26 29 35 43 50 57 62 65 66 65 62 56 50 42 35 29 26 28 36 53 79 112 150 188 217 229 220 187 135 79 37 27 58 121 189 228 212 146 66 26 58 145 219 216 133 43 37 126 219 207 98 26 87 205 213 94 26 120 227 163 36 76 214 183 41 78 220 159 27 127 228 85 49 212 0 0 0
0 0 0 0 184 51 48 174 226 126 29 74 193 223 130 34 52 156 228 192 92 27 57 148 220 217 147 64 26 54 125 196 229 211 155 90 41 26 45 88 140 187 218 229 222 200 170 137 105 78 57 42 33 28 26 26 27 28 29 29 29 28 27 26 26 28 34 44 60 82 111 143 177 206 225 228 212 175 124 72 34 27 57 117 184 226 218 160 81 29 43 119 203 227 167 69 26 84 189 228 150 44 43 153 229 160 42 55 184 220 97 28 142 229 118 26 144 226 92 38 190 194 37 106 0 0 0 0
0 0 0 0 224 109 26 109 221 189 65 32 131 225 192 79 26 90 195 227 158 60 27 82 175 228 204 126 51 26 63 135 201 229 210 156 93 45 26 38 75 123 170 206 225 229 218 198 172 144 118 96 77 62 51 44 39 35 34 33 34 36 39 45 53 64 80 99 123 150 178 203 222 229 222 197 156 107 60 30 29 61 120 184 225 221 168 91 34 34 98 185 229 192 98 29 53 152 227 192 82 26 98 210 209 91 26 117 225 171 42 64 203 199 55 57 205 188 39 90 227 128 28 175 0 0 0 0
0 0 0 0 223 176 47 50 175 227 131 31 66 183 227 147 44 38 131 219 213 125 40 34 106 194 229 191 111 43 27 68 139 202 229 212 162 102 52 27 31 59 100 145 184 212 227 229 221 205 186 165 146 128 113 101 92 86 82 81 82 86 93 103 115 131 149 170 190 209 223 229 224 206 174 132 86 47 27 34 70 128 188 226 221 171 97 38 30 84 169 226 208 124 41 35 117 211 218 124 33 56 169 229 149 37 59 187 220 100 27 133 229 133 26 123 229 118 28 162 216 61 68 223 0 0 0 0
0 0 0 0 0 223 108 26 105 218 196 76 28 114 217 208 103 28 63 166 229 192 97 30 46 127 206 228 181 102 39 28 70 138 200 229 217 174 117 65 33 26 42 74 114 153 187 211 225 229 227 219 208 196 184 173 164 158 154 153 155 159 166 175 186 198 210 221 228 229 222 205 178 142 101 62 34 26 43 85 142 197 228 219 169 98 40 28 76 158 221 218 145 56 27 89 189 229 162 56 32 124 221 196 76 29 129 227 166 40 64 201 203 62 49 194 201 51 68 218 158 26 141 0 0 0 0 0
0 0 0 0 0 222 181 52 44 163 229 149 40 49 160 229 177 68 27 92 192 229 171 76 26 58 141 213 226 176 98 39 28 66 131 193 226 223 189 137 85 46 27 29 49 79 114 148 178 200 216 225 229 229 227 223 220 217 215 214 215 217 220 224 227 229 229 223 213 195 170 138 103 68 40 26 32 59 106 161 208 229 213 162 93 38 28 73 152 217 223 160 70 26 68 165 228 190 85 26 84 196 223 124 29 75 200 213 89 28 138 229 134 26 116 229 131 26 144 225 81 48 208 0 0 0 0 0
0 0 0 0 0 0 226 121 27 87 207 212 100 26 83 195 225 143 45 35 119 210 223 152 62 26 67 150 217 225 175 99 41 27 59 119 180 220 228 206 162 112 68 38 26 30 47 72 100 129 155 176 193 206 214 220 224 226 227 227 226 225 223 219 212 203 189 171 148 121 91 63 40 27 29 48 85 134 183 219 229 203 149 83 35 30 75 151 215 225 168 81 27 54 145 222 209 114 32 55 163 229 167 52 40 154 229 148 33 75 208 198 59 50 193 204 56 60 211 173 30 119 0 0 0 0 0 0
0 0 0 0 0 0 215 196 69 32 137 227 179 62 31 120 217 210 113 32 49 142 220 216 138 53 26 72 154 217 225 178 106 46 26 48 101 162 208 229 221 190 147 102 64 39 27 27 38 55 75 96 116 134 149 160 169 175 178 179 178 174 167 157 145 129 110 90 68 49 33 26 29 47 78 120 166 206 228 222 187 130 69 30 33 82 156 216 225 172 87 29 46 130 213 220 138 44 37 131 222 199 85 26 107 218 195 67 35 157 228 121 26 124 229 130 26 139 227 90 40 197 0 0 0 0 0 0
0 0 0 0 0 0 0 229 148 36 60 180 227 140 38 48 152 227 192 89 26 63 158 225 209 129 49 27 73 152 215 227 187 119 57 27 37 79 136 188 221 229 215 183 144 105 71 46 31 26 27 34 45 56 67 78 86 92 95 96 95 90 84 75 64 52 41 32 26 27 36 55 83 121 161 199 224 228 207 163 105 52 26 41 94 166 220 224 170 88 30 42 120 206 226 156 58 28 104 206 219 120 30 68 189 222 114 26 101 221 181 46 61 202 197 52 64 212 175 31 111 0 0 0 0 0 0 0
0 0 0 0 0 0 0 196 216 101 26 97 210 212 105 27 69 178 229 173 72 26 74 169 227 206 126 49 27 69 145 209 229 199 137 73 33 28 56 104 157 200 225 229 215 188 156 122 91 66 48 35 29 26 26 27 30 32 33 33 33 31 29 27 26 26 30 39 54 75 103 135 170 201 223 229 215 180 130 76 37 26 54 113 180 225 220 163 83 30 42 116 201 228 168 70 26 83 189 228 150 44 43 154 229 159 41 57 187 219 94 28 145 229 114 27 149 225 87 41 195 0 0 0 0 0 0 0
0 0 0 0 0 0 0 0 223 186 63 33 134 225 190 78 26 91 195 227 158 61 26 82 174 228 205 128 52 26 61 132 199 229 212 160 97 47 26 36 70 117 164 201 223 229 221 203 179 152 127 104 85 69 58 50 44 40 39 38 39 41 46 52 62 75 91 112 137 163 189 212 226 229 215 185 141 92 49 27 35 76 138 198 229 212 150 74 28 44 118 200 228 175 79 26 70 173 229 173 63 30 121 222 193 70 32 142 229 147 31 86 218 178 39 79 220 164 29 117 0 0 0 0 0 0 0 0
0 0 0 0 0 0 0 0 158 229 150 39 51 165 229 167 58 30 109 207 223 147 54 27 84 174 227 208 136 59 26 50 114 182 224 224 186 129 73 36 26 41 74 116 158 193 216 228 229 221 208 192 175 159 145 133 124 117 114 113 115 119 127 137 150 165 182 199 214 225 229 224 207 177 138 94 55 30 28 55 106 167 215 229 198 132 61 26 50 125 203 228 176 83 26 62 161 228 189 81 26 94 206 215 103 26 100 218 191 58 45 179 219 85 34 171 217 71 49 204 0 0 0 0 0 0 0 0
0 0 0 0 0 0 0 0 0 193 221 116 28 74 188 227 147 46 36 123 213 220 142 53 27 82 170 225 214 149 72 28 38 90 158 211 229 211 166 111 63 33 26 39 67 102 138 171 197 215 225 229 229 225 219 213 208 204 202 201 202 206 210 216 222 227 229 228 221 208 186 156 121 83 51 29 27 48 90 145 197 227 221 176 107 46 26 62 138 210 227 172 81 27 58 154 226 199 96 26 74 188 226 134 32 67 193 218 98 27 129 229 142 27 109 228 138 26 137 0 0 0 0 0 0 0 0 0
0 0 0 0 0 0 0 0 0 100 215 204 88 26 95 204 221 131 38 41 131 216 219 142 54 27 75 160 221 222 167 91 37 28 65 126 186 223 227 201 156 106 64 36 26 32 50 76 105 133 158 179 196 207 216 221 224 226 227 227 227 226 223 219 213 203 189 170 147 120 90 62 39 27 29 50 87 137 186 221 228 201 144 79 33 31 80 157 218 223 163 75 26 59 152 224 204 106 29 61 171 229 158 46 45 163 229 137 29 85 214 189 50 58 202 195 48 71 218 0 0 0 0 0 0 0 0 0
0 0 0 0 0 0 0 0 0 0 131 226 184 67 29 113 213 215 120 35 44 133 216 220 147 60 26 64 144 212 228 188 117 54 26 41 89 149 200 227 225 200 160 116 76 47 30 26 31 45 62 81 100 117 132 144 153 159 162 163 161 156 149 138 125 109 91 72 53 37 27 26 37 62 98 142 186 218 229 212 167 106 51 26 45 105 179 226 215 148 65 26 65 156 225 205 111 31 53 158 229 176 61 33 136 228 170 46 53 184 219 90 30 155 226 98 32 171 0 0 0 0 0 0 0 0 0 0
0 0 0 0 0 0 0 0 0 0 0 157 229 166 54 34 126 218 210 115 34 44 130 213 223 158 71 26 50 122 195 229 209 150 82 36 27 54 104 159 203 226 227 208 176 139 103 72 49 34 27 26 29 35 42 49 55 60 63 63 62 58 53 46 39 32 27 26 30 41 60 88 123 161 197 222 229 213 175 120 66 31 31 71 138 202 229 200 126 51 26 75 165 227 203 110 32 50 151 227 188 74 27 113 220 194 68 34 150 229 133 27 106 227 152 28 111 0 0 0 0 0 0 0 0 0 0 0
0 0 0 0 0 0 0 0 0 0 0 58 176 228 151 45 38 133 220 209 116 35 40 121 206 227 173 88 31 36 95 170 221 225 185 122 63 30 29 58 105 154 196 222 229 221 201 175 145 117 92 72 56 45 37 32 29 28 27 27 27 28 31 34 41 50 64 82 105 132 162 191 215 228 227 207 170 121 71 35 27 53 109 175 221 224 176 100 37 32 92 179 229 196 103 31 51 149 226 194 84 26 97 210 209 91 26 119 226 169 40 67 206 196 52 61 208 0 0 0 0 0 0 0 0 0 0 0
0 0 0 0 0 0 0 0 0 0 0 0 72 188 226 142 41 41 135 220 211 122 39 35 107 194 229 192 112 44 27 66 136 200 229 215 167 107 56 29 29 53 93 137 177 207 224 229 225 212 195 177 158 142 127 115 106 100 97 96 98 103 111 121 135 151 169 187 205 220 229 228 215 189 151 107 64 34 26 47 95 156 208 229 206 143 70 27 44 115 196 229 184 91 28 55 152 226 196 88 26 87 201 218 110 26 94 214 196 63 41 174 221 90 32 167 0 0 0 0 0 0 0 0 0 0 0 0
0 0 0 0 0 0 0 0 0 0 0 0 0 82 196 224 137 41 40 131 217 216 134 48 29 89 176 227 211 142 67 27 41 96 163 214 229 208 161 107 60 32 26 41 69 105 141 173 199 216 226 229 228 224 219 213 208 204 202 201 203 206 211 216 222 227 229 228 221 206 184 154 118 81 48 29 28 50 94 149 200 228 219 171 102 43 27 67 144 213 225 165 75 26 64 161 228 193 88 26 82 195 223 124 29 75 200 213 88 29 140 229 130 26 121 0 0 0 0 0 0 0 0 0 0 0 0 0
0 0 0 0 0 0 0 0 0 0 0 0 0 0 88 199 224 139 43 37 122 211 222 151 61 26 67 150 216 225 176 102 42 26 56 115 176 218 229 209 168 119 75 43 27 28 41 64 91 118 144 166 183 197 207 214 218 221 222 222 221 219 216 210 201 189 173 152 128 101 73 48 31 26 36 64 107 157 202 227 222 184 123 61 27 41 101 178 226 212 140 56 26 79 175 229 186 82 26 82 193 225 133 33 64 187 222 110 26 111 225 165 35 81 0 0 0 0 0 0 0 0 0 0 0 0 0 0
0 0 0 0 0 0 0 0 0 0 0 0 0 0 26 89 198 225 145 48 32 107 200 228 172 82 28 45 117 193 229 208 145 76 32 30 64 121 177 216 229 218 187 146 105 69 43 29 26 30 41 55 71 86 99 111 120 126 129 130 127 122 114 104 91 76 61 46 34 26 27 38 60 94 135 177 212 229 220 185 129 71 31 31 74 144 208 229 188 107 38 33 101 192 229 173 72 26 88 195 225 135 35 57 177 227 127 28 89 215 190 53 53 195 0 0 0 0 0 0 0 0 0 0 0 0 0 0
0 0 0 0 0 0 0 0 0 0 0 0 0 0 0 26 85 192 227 157 58 27 88 182 229 195 112 41 29 80 157 216 227 190 126 65 30 30 63 113 165 205 226 228 211 184 150 117 87 63 45 34 28 26 26 28 30 32 33 33 32 31 28 26 26 27 31 41 57 79 107 141 175 205 225 228 211 173 121 69 33 28 61 123 189 228 214 151 72 27 50 130 210 224 154 58 28 99 202 223 132 35 55 172 228 139 32 73 203 207 74 36 167 0 0 0 0 0 0 0 0 0 0 0 0 0 0 0
0 0 0 0 0 0 0 0 0 0 0 0 0 0 0 0 26 77 182 229 174 75 26 66 156 222 216 148 67 26 46 110 182 225 223 181 121 65 31 28 51 92 138 180 211 227 229 219 202 180 156 134 114 98 84 74 67 62 59 59 61 65 71 80 93 109 128 150 173 196 215 227 228 216 188 147 100 57 29 29 60 116 179 222 224 179 105 42 28 79 164 225 211 128 43 34 116 211 218 124 33 57 172 229 145 35 63 192 217 93 28 142 0 0 0 0 0 0 0 0 0 0 0 0 0 0 0 0
0 0 0 0 0 0 0 0 0 0 0 0 0 0 0 0 0 27 64 167 229 193 98 31 44 123 203 229 186 108 43 27 63 129 192 227 222 184 129 76 39 26 35 61 98 136 171 199 217 227 229 226 219 211 202 193 186 181 178 178 180 184 191 199 208 217 225 229 228 221 204 179 145 106 68 38 26 36 71 124 180 221 227 192 126 59 26 49 121 198 229 186 96 30 48 139 221 209 109 29 63 177 228 145 37 59 184 222 107 26 120 0 0 0 0 0 0 0 0 0 0 0 0 0 0 0 0 0
0 0 0 0 0 0 0 0 0 0 0 0 0 0 0 0 0 0 32 49 144 222 212 129 46 29 85 170 225 217 157 83 33 30 71 134 192 225 225 197 151 101 60 34 26 33 52 78 107 135 160 180 196 208 216 221 224 226 227 227 226 225 222 218 210 200 185 166 142 114 85 57 36 26 31 55 95 145 193 224 226 193 134 69 29 36 91 169 223 217 149 63 26 71 167 228 193 90 26 75 187 227 140 36 58 181 224 116 26 105 0 0 0 0 0 0 0 0 0 0 0 0 0 0 0 0 0 0
0 0 0 0 0 0 0 0 0 0 0 0 0 0 0 0 0 0 0 43 35 115 205 226 165 76 27 49 123 198 229 204 139 71 30 31 69 126 181 218 229 216 183 142 101 66 41 28 26 31 43 57 73 88 101 113 121 127 130 131 128 123 115 104 91 76 61 46 33 26 27 38 61 95 136 179 213 229 220 183 126 68 30 32 77 148 211 228 185 103 36 35 106 196 228 168 67 26 93 200 223 129 32 62 183 225 120 26 96 0 0 0 0 0 0 0 0 0 0 0 0 0 0 0 0 0 0 0
0 0 0 0 0 0 0 0 0 0 0 0 0 0 0 0 0 0 0 0 63 26 82 177 229 200 119 45 28 73 149 212 229 197 135 72 32 28 56 104 156 198 224 229 217 192 160 128 97 72 53 39 31 27 26 26 27 28 29 29 28 27 26 26 26 30 37 49 68 92 122 155 188 214 228 225 201 158 105 56 28 33 75 141 202 229 204 134 58 26 63 149 220 216 135 45 34 118 214 214 112 28 71 190 223 118 27 92 0 0 0 0 0 0 0 0 0 0 0 0 0 0 0 0 0 0 0 0
0 0 0 0 0 0 0 0 0 0 0 0 0 0 0 0 0 0 0 0 0 93 28 51 136 213 225 168 86 32 35 89 162 216 228 199 144 84 41 26 38 71 114 158 194 218 229 227 216 200 180 159 140 123 109 98 90 84 82 81 84 88 96 106 120 137 156 176 196 214 226 229 220 197 162 117 73 38 26 42 86 147 203 229 210 150 76 29 41 109 192 229 188 95 29 53 150 225 197 90 26 86 200 219 110 26 94 0 0 0 0 0 0 0 0 0 0 0 0 0 0 0 0 0 0 0 0 0
0 0 0 0 0 0 0 0 0 0 0 0 0 0 0 0 0 0 0 0 0 0 132 47 29 89 176 227 211 143 68 27 39 93 161 212 229 210 165 111 64 34 26 38 64 98 134 166 193 212 223 229 229 227 223 218 214 211 209 209 210 213 217 222 226 229 229 224 214 196 170 138 102 66 39 26 33 64 112 167 213 229 208 152 82 33 32 85 166 223 216 143 56 27 85 184 229 172 66 28 107 212 210 97 26 101 0 0 0 0 0 0 0 0 0 0 0 0 0 0 0 0 0 0 0 0 0 0
0 0 0 0 0 0 0 0 0 0 0 0 0 0 0 0 0 0 0 0 0 0 0 176 84 28 47 122 199 229 200 131 63 27 38 85 146 199 227 224 196 153 106 66 39 26 28 40 60 83 107 129 149 165 178 187 194 198 200 201 199 195 189 179 167 151 132 110 86 62 42 29 26 38 65 105 153 197 225 226 195 139 77 33 31 76 150 214 226 175 89 30 45 129 213 220 136 42 39 135 224 195 79 27 115 0 0 0 0 0 0 0 0 0 0 0 0 0 0 0 0 0 0 0 0 0 0 0
0 0 0 0 0 0 0 0 0 0 0 0 0 0 0 0 0 0 0 0 0 0 0 0 0 137 55 26 65 142 208 229 197 133 68 30 31 65 118 172 211 229 224 200 166 128 93 64 43 31 26 27 31 38 46 53 59 63 66 66 64 60 54 47 39 32 27 26 30 42 62 91 127 165 200 224 229 210 168 113 60 28 34 79 148 209 229 192 114 43 29 87 178 229 192 94 27 62 168 229 172 59 33 0 0 0 0 0 0 0 0 0 0 0 0 0 0 0 0 0 0 0 0 0 0 0 0 0
0 0 0 0 0 0 0 0 0 0 0 0 0 0 0 0 0 0 0 0 0 0 0 0 0 0 191 109 41 29 74 148 209 229 204 148 86 41 26 41 78 126 171 206 225 229 219 200 176 150 125 103 85 70 59 51 46 42 41 41 42 45 50 58 69 83 101 123 148 175 200 219 229 225 205 170 123 75 38 26 46 95 160 213 229 196 125 54 26 63 146 218 220 145 54 29 100 200 224 139 39 47 0 0 0 0 0 0 0 0 0 0 0 0 0 0 0 0 0 0 0 0 0 0 0 0 0 0
0 0 0 0 0 0 0 0 0 0 0 0 0 0 0 0 0 0 0 0 0 0 0 0 0 0 0 226 175 95 37 29 73 141 201 229 217 175 119 68 35 26 39 68 106 144 178 204 220 228 229 225 217 207 198 190 183 178 175 175 177 182 189 197 207 216 224 229 228 221 204 178 144 105 67 37 26 37 73 127 183 222 226 189 122 56 26 53 126 203 229 180 89 28 53 147 224 203 100 27 71 0 0 0 0 0 0 0 0 0 0 0 0 0 0 0 0 0 0 0 0 0 0 0 0 0 0 0
0 0 0 0 0 0 0 0 0 0 0 0 0 0 0 0 0 0 0 0 0 0 0 0 0 0 0 0 0 222 169 94 39 27 60 120 180 220 229 207 166 117 73 42 27 28 41 63 90 116 141 163 181 194 204 211 216 218 220 220 218 216 211 204 195 181 164 142 117 90 63 41 27 27 44 77 122 172 212 229 215 168 104 48 26 53 121 195 229 199 117 42 32 101 195 228 163 61 28 0 0 0 0 0 0 0 0 0 0 0 0 0 0 0 0 0 0 0 0 0 0 0 0 0 0 0 0 0
0 0 0 0 0 0 0 0 0 0 0 0 0 0 0 0 0 0 0 0 0 0 0 0 0 0 0 0 0 0 222 223 176 107 49 26 41 87 143 193 223 229 213 181 143 104 71 47 32 26 27 32 41 51 61 70 77 82 85 85 82 77 70 61 51 41 32 27 26 32 48 73 107 146 185 216 229 220 185 132 75 34 28 64 130 197 229 204 132 54 26 72 163 226 204 110 32 50 0 0 0 0 0 0 0 0 0 0 0 0 0 0 0 0 0 0 0 0 0 0 0 0 0 0 0 0 0 0
0 0 0 0 0 0 0 0 0 0 0 0 0 0 0 0 0 0 0 0 0 0 0 0 0 0 0 0 0 0 0 0 217 228 193 133 73 34 27 49 90 139 183 214 228 227 213 191 165 138 113 92 74 61 51 44 39 37 36 36 37 39 44 51 61 74 92 114 139 166 193 215 228 227 211 177 131 82 42 26 41 88 152 208 229 201 132 59 26 58 140 215 222 151 58 27 0 0 0 0 0 0 0 0 0 0 0 0 0 0 0 0 0 0 0 0 0 0 0 0 0 0 0 0 0 0 0 0
0 0 0 0 0 0 0 0 0 0 0 0 0 0 0 0 0 0 0 0 0 0 0 0 0 0 0 0 0 0 0 0 0 0 203 229 216 172 116 66 34 26 40 70 107 146 179 205 221 228 229 224 217 207 198 189 183 178 175 175 178 183 190 198 208 217 225 229 228 220 203 176 142 102 64 36 26 39 76 130 186 223 225 185 118 53 26 56 131 206 228 176 85 27 0 0 0 0 0 0 0 0 0 0 0 0 0 0 0 0 0 0 0 0 0 0 0 0 0 0 0 0 0 0 0 0 0 0
0 0 0 0 0 0 0 0 0 0 0 0 0 0 0 0 0 0 0 0 0 0 0 0 0 0 0 0 0 0 0 0 0 0 0 0 173 216 229 212 174 126 81 47 29 26 36 56 80 106 131 153 171 186 196 204 209 212 214 214 212 209 204 196 185 170 151 129 104 78 53 35 26 31 52 89 136 184 219 229 206 154 90 39 27 64 136 206 229 186 101 34 0 0 0 0 0 0 0 0 0 0 0 0 0 0 0 0 0 0 0 0 0 0 0 0 0 0 0 0 0 0 0 0 0 0 0 0
0 0 0 0 0 0 0 0 0 0 0 0 0 0 0 0 0 0 0 0 0 0 0 0 0 0 0 0 0 0 0 0 0 0 0 0 0 0 123 176 214 229 222 198 163 125 90 62 42 30 26 27 32 38 46 53 59 63 65 65 63 59 53 45 38 31 26 26 31 44 65 95 131 170 204 225 228 206 162 106 55 27 37 86 156 214 228 184 105 38 0 0 0 0 0 0 0 0 0 0 0 0 0 0 0 0 0 0 0 0 0 0 0 0 0 0 0 0 0 0 0 0 0 0 0 0 0 0
0 0 0 0 0 0 0 0 0 0 0 0 0 0 0 0 0 0 0 0 0 0 0 0 0 0 0 0 0 0 0 0 0 0 0 0 0 0 0 0 63 107 154 193 218 229 226 213 193 170 146 124 105 89 77 67 61 57 55 55 57 62 68 78 91 107 127 149 173 196 216 228 228 214 185 143 95 53 28 31 66 125 186 225 221 170 94 36 0 0 0 0 0 0 0 0 0 0 0 0 0 0 0 0 0 0 0 0 0 0 0 0 0 0 0 0 0 0 0 0 0 0 0 0 0 0 0 0
0 0 0 0 0 0 0 0 0 0 0 0 0 0 0 0 0 0 0 0 0 0 0 0 0 0 0 0 0 0 0 0 0 0 0 0 0 0 0 0 0 0 0 40 68 103 138 170 195 213 224 229 229 227 223 218 214 211 210 210 211 215 219 223 227 229 228 223 211 191 164 131 95 61 35 26 37 71 122 177 218 229 200 140 72 0 0 0 0 0 0 0 0 0 0 0 0 0 0 0 0 0 0 0 0 0 0 0 0 0 0 0 0 0 0 0 0 0 0 0 0 0 0 0 0 0 0 0
0 0 0 0 0 0 0 0 0 0 0 0 0 0 0 0 0 0 0 0 0 0 0 0 0 0 0 0 0 0 0 0 0 0 0 0 0 0 0 0 0 0 0 0 0 0 26 29 40 58 78 98 117 133 147 157 165 170 172 172 170 164 156 145 131 114 94 74 54 37 27 27 39 64 102 147 191 221 229 206 157 95 0 0 0 0 0 0 0 0 0 0 0 0 0 0 0 0 0 0 0 0 0 0 0 0 0 0 0 0 0 0 0 0 0 0 0 0 0 0 0 0 0 0 0 0 0 0
0 0 0 0 0 0 0 0 0 0 0 0 0 0 0 0 0 0 0 0 0 0 0 0 0 0 0 0 0 0 0 0 0 0 0 0 0 0 0 0 0 0 0 0 0 0 0 0 0 0 50 38 30 27 26 26 27 28 29 29 28 27 26 26 27 32 40 54 74 100 130 164 195 219 229 221 192 146 0 0 0 0 0 0 0 0 0 0 0 0 0 0 0 0 0 0 0 0 0 0 0 0 0 0 0 0 0 0 0 0 0 0 0 0 0 0 0 0 0 0 0 0 0 0 0 0 0 0
0 0 0 0 0 0 0 0 0 0 0 0 0 0 0 0 0 0 0 0 0 0 0 0 0 0 0 0 0 0 0 0 0 0 0 0 0 0 0 0 0 0 0 0 0 0 0 0 0 0 0 0 0 0 0 0 134 129 126 126 130 135 144 155 169 184 199 213 224 229 226 212 0 0 0 0 0 0 0 0 0 0 0 0 0 0 0 0 0 0 0 0 0 0 0 0 0 0 0 0 0 0 0 0 0 0 0 0 0 0 0 0 0 0 0 0 0 0 0 0 0 0 0 0 0 0 0 0
